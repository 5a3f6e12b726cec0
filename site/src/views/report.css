.report { --board: white; --board-text: #465a6c; max-width: 78rem; margin-inline: auto }
.report > :global(* + *) { margin-top: 1.1rem }

header { display: flex; flex-wrap: wrap; align-items: end; gap: 0.75rem 1rem }
hgroup { flex: 1 1 20rem }
h2 { margin: 0; font-size: 1.7rem }
input { field-sizing: content; min-width: 10rem; max-width: 100% }

.summary { display: flex; flex-wrap: wrap; gap: 0.6rem }

.summary div {
  flex: 1 1 10rem;
  padding: 0.5rem 0.75rem;
  border-radius: var(--radius);
  background: color-mix(in srgb, var(--tone) 10%, transparent);
}

dt { color: var(--tone); font-weight: 700 }
dd { margin: 0 }

.appendix { display: flex; flex-wrap: wrap; align-items: start; gap: 1rem 2rem; break-inside: avoid }
.appendix figure { flex: 3 1 30rem; width: 0; margin: 0; font-size: 0.8rem; text-align: center }
.appendix figure > :global(svg) { border-radius: var(--radius) }
.appendix section { flex: 1 1 19rem }

.spacing { margin-top: 0.6rem }
.signature { margin: 3.5rem 0 0; border-top: 1px solid; color: var(--muted-foreground); font-size: 0.8rem }

@media screen {
  .report { padding: 1.5rem 1rem 3rem }
}

@media print {
  input { padding-inline: 0; border-width: 0 0 1px; border-radius: 0 }
}
