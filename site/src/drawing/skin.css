.zone { shape-rendering: crispEdges }
.crown { fill: var(--crown) }
.side { fill: var(--side) }
.belly { fill: var(--belly) }

.stringer { stroke: #5c748a22; stroke-width: 24 }
.frame { stroke: #5c748a38; stroke-width: 40 }
.rivets { fill: none; stroke: #6d8193; stroke-width: 7; stroke-linecap: round; stroke-dasharray: 0 31.25 }

.window { fill: #b3cbdf; stroke: #8fa5b8; stroke-width: 10; stroke-linejoin: round }
.door { fill: #e7edf2; stroke: #aebcc9; stroke-width: 20; stroke-linejoin: round }

.stencil {
  fill: #5b7083;
  font-size: 64px;
  font-weight: 600;
  letter-spacing: 8px;
  text-transform: uppercase;
  text-anchor: middle;
  dominant-baseline: central;
}
