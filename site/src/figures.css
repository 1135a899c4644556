path { stroke-linecap: round; stroke-linejoin: round }

.coat { fill: #dba468 }
.belly { fill: #f6e3c4 }
.dark { fill: #6a4128 }
.eye { fill: #2a1c14 }
.leg { fill: none; stroke: #c58c52; stroke-width: 5.5 }
.leg.far { stroke: #8d5d36 }
.horn { fill: #4a3123; stroke: #f6e3c4; stroke-width: 1 }
.horn.far { fill: #35231a; stroke-opacity: 0.5 }
.ridges { fill: none; stroke: #a9825c; stroke-width: 5; stroke-dasharray: 1.2 4.2; stroke-linecap: butt }

.jacket { fill: #ee5340 }
.arm { fill: none; stroke: #ff7a5e; stroke-width: 5.5 }
.arm.far { stroke: #c53b2d }
.trousers { fill: none; stroke: #1c2540; stroke-width: 7 }
.boots { stroke: #f0a030; stroke-width: 5 }
.pack { fill: #1f8f8a }
.coil { fill: none; stroke: #ffd95e; stroke-width: 2.5 }
.hair { fill: #3c2418 }
.face { fill: #eab68f }
.helmet { fill: #ffd23f }
