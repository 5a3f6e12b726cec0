.sheet { display: block; width: 100%; background: var(--board); user-select: none }
.seam { stroke: #3d8fd6; stroke-width: 1.5; stroke-dasharray: 12 4 2 4; vector-effect: non-scaling-stroke }
.veil { fill: var(--board) }

/* A mark can be pressed only through a veil that it can be seen through. */
.sheer { pointer-events: none }
