.halo { fill: var(--ink); stroke: var(--ink); stroke-linejoin: round; opacity: 0.17 }

.outline, .neighbors { vector-effect: non-scaling-stroke; stroke-linejoin: round }
.outline { fill: var(--wash); stroke: var(--ink); stroke-width: 1.75 }
.incomplete .outline { stroke-dasharray: 5 3 }
.neighbors { stroke: var(--pencil); stroke-width: 2; stroke-linecap: round; pointer-events: none }

.patch-rivets { fill: none; stroke: var(--ink); stroke-width: 9; stroke-linecap: round; stroke-dasharray: 0 1 }

/* This unseen rim makes a small outline easier to hit. */
.reach { fill: none; stroke: transparent; stroke-width: 10; vector-effect: non-scaling-stroke }
