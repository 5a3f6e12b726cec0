.totals { display: grid; grid-template-columns: repeat(3, auto); gap: 0.5rem; margin: 0 }

.totals div {
  display: flex;
  flex-direction: column-reverse;
  justify-content: flex-end;
  padding: 0.5rem 0.6rem;
  border-radius: var(--radius);
  background: color-mix(in srgb, var(--tone) 10%, transparent);
  color: var(--tone);
}

.totals dt { color: inherit; font-size: 0.75rem; font-weight: 600 }
.totals dd { margin: 0; font-size: 1.6rem; font-weight: 700; line-height: 1.2 }

.entries { margin: 0 -0.5rem; padding: 0; list-style: none }
.entries li { margin: 0 }

.entries button {
  display: flex;
  align-items: center;
  gap: 0.75rem;
  width: 100%;
  padding: 0.35rem 0.5rem;
  border-radius: var(--radius);
  line-height: 1.3;
  text-align: start;
}

.entries button:hover { background: var(--muted) }
.entries span { display: grid; flex: 1 }
.entries strong { font-weight: 600 }
.entries small { color: var(--muted-foreground) }
