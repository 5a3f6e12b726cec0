.dimension { fill: var(--pencil); pointer-events: none }

line { stroke: var(--pencil) }

text {
  stroke: white;
  stroke-width: 7;
  stroke-linejoin: round;
  paint-order: stroke;
  font: 700 12px var(--font-figures);
  text-anchor: middle;
  dominant-baseline: central;
}
