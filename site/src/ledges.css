.reach { fill: transparent; stroke: var(--cursor, none); stroke-width: 4; stroke-dasharray: 10 8 }
.shadow { fill: #232842; opacity: 0.25; pointer-events: none }
.underside { fill: #3a4061 }
.lit-side { fill: #9298b3 }
.top { fill: var(--ledge); stroke: var(--ledge); stroke-width: 2; stroke-linejoin: round }

.ledge { outline: none }
