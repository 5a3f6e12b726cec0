@import "stet/look";

@palette { color: #1f6fb2; gray: cool }

:root {
  --radius: 6px;
  --font-figures: ui-monospace, "SF Mono", Menlo, Consolas, "DejaVu Sans Mono", monospace;
  --board: #14283a;
  --board-text: #b4c8da;
  --crown: #f3f6f8;
  --side: #dae7f1;
  --belly: #cfd6dc;
  --highlight: #ffc94d;
  --pencil: #14283a;
}

/* The skin is always light, so --ink and --wash don't change in dark mode. --tone is for text. */
.review { --ink: #c2271d; --wash: #f5a199; --tone: light-dark(#b3241b, #ff9a90) }
.ordered { --ink: #9c1a82; --wash: #eba9dc; --tone: light-dark(#941a7c, #f2a0df) }
.incomplete { --ink: #9a5b00; --wash: #ffd679; --tone: light-dark(#8a5200, #f7c45c) }
.accepted { --ink: #0a6a8c; --wash: #9bd6ea; --tone: light-dark(#0a6282, #7fd0ee) }
.pass { --ink: #14733f; --wash: #94d9b0; --tone: light-dark(#126b3a, #7ad6a0) }
.repaired { --ink: #46525c; --wash: #ffffff; --tone: light-dark(#46525c, #bac5ce) }
.recorded { --ink: #4b4f94; --wash: #bcc0e8; --tone: light-dark(#4b4f94, #b4b8f0) }

.masthead {
  display: flex;
  align-items: center;
  gap: 0.5rem 1.5rem;
  padding: 0.4rem 1rem;
  background: #0c1a27;
}

.masthead h1 { display: flex; align-items: center; gap: 0.5rem; margin: 0; font-size: 1.15rem; white-space: nowrap }
.masthead h1 svg { color: var(--highlight) }

.masthead [role="tablist"] { margin: 0; border: 0; box-shadow: none }
.masthead .actions { display: flex; gap: 0.35rem; margin-inline-start: auto }

.unreadable { display: flex; flex-wrap: wrap; align-items: center; gap: 0.5rem 1rem }

main, .screen { margin: 0; padding: 0 }
.workspace { display: flex; height: 100% }
.bench { display: flex; flex: 1; flex-direction: column; min-width: 0; background: var(--board) }

.side-panel { display: flex; flex-direction: column; width: 23.5rem; background: var(--background) }
.panel-body { display: flex; flex: 1; flex-direction: column; gap: 0.9rem; margin: 0; padding: 0.9rem 1rem; overflow-y: auto }

.panel-body > * { flex: none }
.side-panel > [role="tablist"] { flex: none; margin: 0; padding-inline: 1rem }
.note { margin: -0.4rem 0 0; color: var(--muted-foreground); font-size: 0.8rem }

.limits-table table { width: 100%; min-width: 0 }
.limits-table :is(th, td) { min-width: 0; padding: 0.3rem 0.25rem }
.limits-table input { width: 4rem; padding-inline: 0.4rem; text-align: end }

.register-table :is(th, td) { padding: 0.35rem 0.6rem; line-height: 1.3 }
.register-table tr { break-inside: avoid }

h3 {
  margin: 0 0 0.25rem;
  color: var(--muted-foreground);
  font-size: 0.72rem;
  letter-spacing: 0.06em;
  text-transform: uppercase;
}

.entry-tag {
  min-width: 2.6rem;
  padding: 0.2rem 0.4rem;
  border-radius: 4px;
  background: var(--ink);
  color: white;
  font-size: 0.8rem;
  font-weight: 700;
  text-align: center;
}

@media screen {
  .app { display: flex; flex-direction: column; height: 100dvh }
  main { flex: 1; min-height: 0 }
  .screen { position: relative; height: 100%; overflow-y: auto }
  .paper-only { display: none }
}

@media screen and (max-width: 52rem) {
  .masthead { gap: 0.75rem; padding-inline: 0.6rem }
  .masthead .actions { gap: 0 }
  .masthead .actions > button { padding-inline: 0.5rem }
}

@media screen and (max-width: 52rem) and (orientation: portrait), screen and (max-width: 40rem) {
  .workspace { flex-direction: column; min-height: 36rem }
  .bench { flex: 0 0 52% }
  .side-panel { flex: 1; width: auto; min-height: 0 }
}

@media screen and (max-width: 30rem) {
  .masthead h1 span { position: absolute; clip-path: inset(50%) }
}

@media screen and (max-width: 23rem) {
  .masthead { gap: 0.25rem }
  .masthead h1 { position: absolute; clip-path: inset(50%) }
}

@page { size: landscape; margin: 12mm }

@media print {
  .masthead, .workspace, .unreadable button, dialog { display: none }
  :root { color-scheme: light; --background: white }
  .app { print-color-adjust: exact }
  .report .data-table { margin-inline: 0; padding-inline: 0 }
  .register-table :is(th, td) { height: auto; min-width: 0; padding: 0.2rem 0.4rem; font-size: 0.72rem }
  .register-table th svg { display: none }
}
