.toolbar {
  display: flex;
  flex-wrap: wrap;
  align-items: center;
  gap: 0.25rem 0.75rem;
  padding: 0.4rem 0.75rem;
  border-bottom: 1px solid #ffffff1a;
}

.cluster { display: flex; flex-wrap: wrap; gap: 0.15rem }
.end { margin-inline-start: auto }

.toolbar button { color: #e3edf5 }
.toolbar .tool[aria-pressed="true"] { background: var(--highlight); color: var(--pencil) }

/* On a phone that's held sideways, the side panel takes most of the width. */
@media (max-width: 40rem), (max-width: 52rem) and (orientation: landscape) {
  .toolbar { gap: 0; padding-inline: 0.4rem }
  .cluster { gap: 0 }
  .toolbar .tool { flex-direction: column; gap: 0; height: auto; padding: 0.25rem 0.45rem; font-size: 0.68rem }
}
