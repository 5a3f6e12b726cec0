.airframe {
  display: block;
  width: 100%;
  max-height: 10rem;
  border-radius: var(--radius);
  background: radial-gradient(ellipse, #274a6a, var(--board) 75%);
  stroke-linejoin: round;
}

.cone { fill: #e6ecf1 }
.surface { fill: #8ea6bb; stroke: #8ea6bb; stroke-width: 70 }
.glass { fill: #35556f }

.strip { shape-rendering: crispEdges }
.crown { fill: var(--crown) }
.side { fill: var(--side) }
.belly { fill: var(--belly) }

.hoop { stroke: #5c748a55; stroke-width: 20 }
.opening { fill: #9db8cf }
.spot { fill: var(--ink); stroke: var(--ink); stroke-width: 110 }
.ring { fill: none; stroke: #0b63ce; stroke-width: 70 }
