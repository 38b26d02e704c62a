#board {
  display: block;
  width: 100%;
  cursor: pointer;
  touch-action: none;
  user-select: none;
  -webkit-tap-highlight-color: transparent;
  stroke-linecap: round;
  stroke-linejoin: round;
}

#board:focus { outline: none }
#board:focus-visible .frame { fill: #c4623a }
#board.dragging, #board.dragging * { cursor: grabbing }

.frame { fill: #b4552d }
.meander { fill: none; stroke: #2b1a16; stroke-width: .07; stroke-linecap: square; stroke-linejoin: miter }
.tile { fill: #8a5a2b; opacity: .07 }
.porch { fill: #dfc497 }

.wall-shadow { stroke: #4a2a12; stroke-width: .38; opacity: .22 }
.wall { stroke: #2b1a16; stroke-width: .34 }
.wall-top { stroke: #54362b; stroke-width: .12 }

.disc { fill: #2b1a16 }
.rays { fill: #b4552d; transition: scale .8s cubic-bezier(.3, 1.6, .5, 1), fill .8s }
.glow { scale: 0; transition: scale .9s ease-out }
.won .glow { scale: 1 }
.won .rays { scale: 1.45; fill: #ee9b0b; animation: turn 24s linear infinite }
.bell { fill: var(--bell); transform-origin: 0 -.38px }
.bell.ringing { animation: ring .9s ease-out }
.ripple { fill: none; stroke: #fff8dc; stroke-width: .9; opacity: 0; animation: ripple .8s ease-out }

.cord, .cord-shadow, .cord-twist, .cord-shine { fill: none }
.cord-shadow { stroke: #4a2a12; stroke-width: .26; opacity: .25 }
.cord { stroke: var(--cord); stroke-width: .24 }
.cord-twist { stroke: #8f1514; stroke-width: .24; stroke-dasharray: .04 .13; stroke-linecap: butt; opacity: .6 }
.cord-shine { stroke: #ff9d88; stroke-width: .06; opacity: .55 }
.cord-to-come { fill: none; stroke: var(--cord); stroke-width: .2; opacity: .3 }
.cord-gleam { fill: none; stroke: #ffe08a; stroke-width: .11; stroke-dasharray: 1; animation: gleam 1.2s ease-in-out }
.bead circle { fill: #7d1413 }
.bead path { fill: var(--bell) }
.peg { fill: #54362b; stroke: var(--cord); stroke-width: .12 }

.ball { transition: translate .09s linear, opacity .4s; cursor: grab }
.ball.arrived { opacity: 0 }
.yarn { transition: rotate .25s, scale .25s }
.yarn circle { fill: var(--cord); stroke: #7d1413; stroke-width: .05 }
.yarn path { fill: none; stroke: #ff9d88; stroke-width: .045 }
.count { fill: #f7ead0; stroke: #2b1a16; stroke-width: .035; transition: fill .15s }
.count.lit { fill: #2b1a16 }

.hint path { fill: #fff; stroke: #2b1a16; stroke-width: .07; animation: beckon .6s infinite alternate ease-in-out }

@keyframes beckon { to { translate: 0 -.2px } }
@keyframes turn { to { rotate: 360deg } }
@keyframes gleam { from { stroke-dashoffset: -1 } }
@keyframes ring { 15% { rotate: 30deg } 40% { rotate: -22deg } 65% { rotate: 12deg } 85% { rotate: -5deg } }
@keyframes ripple { from { scale: .08; opacity: .95 } }
