.paints { position: absolute; width: 0; height: 0 }

.frame { fill: #b4552d }
.meander { fill: none; stroke: var(--ink); stroke-width: .07; stroke-linecap: square; stroke-linejoin: miter }
.tile { fill: #8a5a2b; opacity: .07 }
.porch { fill: #dfc497 }

.wall-shadow { stroke: #4a2a12; stroke-width: .38; opacity: .22 }
.wall { stroke: var(--ink); stroke-width: .34 }
.wall-top { stroke: #54362b; stroke-width: .12 }

.disc { fill: var(--ink) }
.rays { fill: #b4552d; transition: scale .8s cubic-bezier(.3, 1.6, .5, 1), fill .8s }
.glow { scale: 0; transition: scale .9s ease-out }
.won .glow { scale: 1 }
.won .rays { scale: 1.45; fill: #ee9b0b; animation: turn 24s linear infinite }

.bell { fill: var(--bell); transform-origin: 0 -.38px }
.bell.ringing { animation: ring .9s ease-out }
.ripple { fill: none; stroke: #fff8dc; stroke-width: .9; opacity: 0; animation: ripple .8s ease-out }

@keyframes turn { to { rotate: 360deg } }
@keyframes ring { 15% { rotate: 30deg } 40% { rotate: -22deg } 65% { rotate: 12deg } 85% { rotate: -5deg } }
@keyframes ripple { from { scale: .08; opacity: .95 } }
