.sun { fill: var(--sun) }
.halo { fill: var(--sun); opacity: 0.3 }
.cloud { fill: #fff; opacity: 0.55 }
.far-range { fill: var(--far-range) }
.near-range { fill: var(--near-range) }
.far-light { fill: #fff; opacity: 0.45 }
.near-light { fill: #fff; opacity: 0.2 }
.meadow { fill: #7fa36b }
.near-meadow { fill: #68905e }
.pine { fill: #27524b }
.pine-light { fill: #37695a }
.snow { fill: #f7f5f4 }

.shade-0 { fill: #717b99 }
.shade-1 { fill: #687291 }
.shade-2 { fill: #5f6989 }
.shade-3 { fill: #576181 }
.shade-4 { fill: #4f5878 }
