.sketch { display: block; width: 100%; border-radius: 10px; background: var(--shaded-paper) }

path, polyline { fill: none; stroke-linecap: round; stroke-linejoin: round }

.shelf { stroke: #d3c6ab; stroke-width: 10 }
.route { stroke: var(--kind); stroke-width: 16; opacity: 0.55 }
.route.bold { stroke-width: 24; opacity: 1 }
.taken { stroke: var(--primary); stroke-width: 7; stroke-dasharray: 10 15 }
.stray { stroke: var(--primary); stroke-width: 10 }

.stop circle { fill: var(--kind); stroke: var(--shaded-paper); stroke-width: 5 }
.stop text { fill: #fff; font-size: 34px; font-weight: 700; text-anchor: middle }
.skipped circle { fill: #fff; stroke: var(--primary) }
.skipped text { fill: var(--primary) }
