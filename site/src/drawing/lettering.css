text { font-size: 11px; font-weight: 700; text-anchor: middle; dominant-baseline: central }

.tag rect { fill: var(--ink) }
.tag text { fill: white }

.bearing { fill: var(--board-text); font-size: 10px; letter-spacing: 1px; text-transform: uppercase }
.seam-name { fill: #14528a }
