.banner {
  padding: 0.65rem 0.8rem;
  border-radius: var(--radius);
  background: color-mix(in srgb, var(--tone) 11%, transparent);
}

.banner strong { display: block; color: var(--tone); font-size: 1.05rem }
.banner p { margin: 0 }
.members { display: flex; flex-wrap: wrap; align-items: center; gap: 0.3rem; margin-top: 0.5rem }

.checks { margin: 0; padding: 0; list-style: none }

.checks li {
  display: grid;
  grid-template-columns: auto 1fr auto;
  align-items: center;
  gap: 0.65rem;
  margin: 0;
  padding: 0.3rem 0;
  border-bottom: 1px solid var(--border);
  line-height: 1.25;
}

.checks small { display: block; color: var(--muted-foreground); font-weight: 400 }
.figure { font-weight: 600; font-variant-numeric: tabular-nums; text-align: end }
li:not(.pass) .figure { color: var(--tone) }

.sign {
  display: grid;
  place-items: center;
  width: 1.3rem;
  height: 1.3rem;
  border-radius: 50%;
  background: var(--ink);
  color: white;
  font-size: 0.75rem;
}
