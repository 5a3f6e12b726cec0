.halo { fill: var(--ink); stroke: var(--ink); stroke-linejoin: round; opacity: 0.17 }

.outline, .neighbors { vector-effect: non-scaling-stroke; stroke-linejoin: round }
.outline { fill: var(--wash); stroke: var(--ink); stroke-width: 1.75 }

/* A tag may be left off, so each result has a line of its own too. */
.ordered .outline { stroke-width: 4 }
.incomplete .outline { stroke-dasharray: 5 3 }
.accepted .outline { stroke-width: 3; stroke-dasharray: 8 2 2 2 }
.pass .outline { stroke-width: 0.75 }
.repaired .outline { stroke-linecap: round; stroke-dasharray: 0 3.5 }

.neighbors { stroke: var(--pencil); stroke-width: 2; stroke-linecap: round; pointer-events: none }

.patch-rivets { fill: none; stroke: var(--ink); stroke-width: 9; stroke-linecap: round; stroke-dasharray: 0 1 }

/* This unseen rim makes a small outline easier to hit. */
.reach { fill: none; stroke: transparent; stroke-width: 10; vector-effect: non-scaling-stroke }
