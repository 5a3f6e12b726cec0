rect { fill: white; stroke: #0b63ce; stroke-width: 1.5 }
circle { fill: transparent }

.chosen { fill: none; pointer-events: none }
.top_left, .bottom_right { cursor: nwse-resize }
.top_right, .bottom_left { cursor: nesw-resize }
