.cord, .cord-shadow, .cord-twist, .cord-shine { fill: none }
.cord-shadow { stroke: #4a2a12; stroke-width: .26; opacity: .25 }
.cord { stroke: var(--cord); stroke-width: .24 }
.cord-twist { stroke: #8f1514; stroke-width: .24; stroke-dasharray: .04 .13; stroke-linecap: butt; opacity: .6 }
.cord-shine { stroke: #ff9d88; stroke-width: .06; opacity: .55 }
.cord-gleam { fill: none; stroke: #ffe08a; stroke-width: .11; stroke-dasharray: 1; animation: gleam 1.2s ease-in-out }
.bead circle { fill: #7d1413 }
.bead path { fill: var(--bell) }
.peg { fill: #54362b; stroke: var(--cord); stroke-width: .12 }

.ball { transition: translate .09s linear, opacity .4s; cursor: grab }
.ball.arrived { opacity: 0 }
.yarn { transition: rotate .25s, scale .25s }
.yarn circle { fill: var(--cord); stroke: #7d1413; stroke-width: .05 }
.yarn path { fill: none; stroke: #ff9d88; stroke-width: .045 }
.count { fill: none; stroke: var(--ink); stroke-width: .1; opacity: .15; transition: opacity .15s }
.count.lit { opacity: 1 }

@keyframes gleam { from { stroke-dashoffset: -1 } }
