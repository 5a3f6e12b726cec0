text { font-size: 11px; font-weight: 700; text-anchor: middle; dominant-baseline: central }

.tag rect { fill: var(--ink) }
.tag text { fill: white }
.leader { stroke: var(--ink); stroke-width: 1.25; pointer-events: none }
.left-off { color: inherit; white-space: nowrap }

.bearing { fill: var(--board-text); font-size: 10px; letter-spacing: 1px; text-transform: uppercase }
.seam-name { fill: #14528a }
