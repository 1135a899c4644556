.reach { fill: transparent }
.shadow { fill: #232842; opacity: 0.25; pointer-events: none }
.underside { fill: #3a4061 }
.lit-side { fill: #9298b3 }
.top { fill: var(--ledge); stroke: var(--ledge); stroke-width: 2; stroke-linejoin: round }

.ledge { outline: none }
.ledge:focus-visible .reach { stroke: #fff; stroke-width: 4; stroke-dasharray: 10 8 }
