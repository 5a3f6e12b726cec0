.ruler { fill: var(--board) }

text {
  fill: var(--board-text);
  font: 600 11px var(--font-figures);
  text-anchor: middle;
  dominant-baseline: central;
}
