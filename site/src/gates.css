.emblem { width: 1em; height: 1em; flex: none; fill: var(--bright) }

.fan { fill: var(--paint); opacity: .2 }
.arrow { fill: none; stroke: var(--deep); stroke-width: .06 }
.next { stroke: var(--deep); stroke-width: .15; stroke-dasharray: 0 .24 }
.ring { fill: none; stroke: var(--paint); stroke-width: .07 }
.sweep.jammed .fan { opacity: .08 }
.sweep.jammed .arrow { opacity: 0 }
.sweep.jammed .next { opacity: .4 }

.leaf { transition: rotate .42s cubic-bezier(.3, 1.35, .5, 1) }
.timber rect { fill: var(--paint); stroke: var(--ink); stroke-width: .06 }
.timber path { stroke: #fff; stroke-width: .07; opacity: .55; stroke-dasharray: .16 .16 }
.hinge { fill: var(--paint); stroke: var(--ink); stroke-width: .07; transition: fill .2s }
.sign { fill: var(--ink) }
.jammed .hinge { fill: var(--ink); stroke: var(--paint) }
.lock { fill: var(--bright) }
.shackle { fill: none; stroke: var(--bright); stroke-width: .055 }
.straining .timber { animation: strain .45s }

.link { fill: none; stroke: var(--paint); stroke-width: .06; opacity: .6; stroke-dasharray: 1; animation: reach 1.6s ease-out }
.knot { animation: pop .35s cubic-bezier(.3, 1.8, .5, 1) }
.knot circle { fill: var(--paint); stroke: var(--ink); stroke-width: .05 }
.knot path { fill: var(--ink) }

@keyframes strain { 15%, 55% { rotate: 6deg } 35%, 75% { rotate: -4deg } }
@keyframes reach {
  from { stroke-dashoffset: 1; stroke-width: .2; opacity: 1 }
  30% { stroke-dashoffset: 0; stroke-width: .2; opacity: 1 }
}
@keyframes pop { from { scale: 0 } }
