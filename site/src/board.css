.scene { display: block; width: 100%; stroke-linecap: round; stroke-linejoin: round }

#board { touch-action: none }
#board.dragging, #board.dragging :global(*) { cursor: grabbing }

.cord-to-come { fill: none; stroke: var(--cord); stroke-width: .2; opacity: .3 }
.hint path { fill: #fff; stroke: var(--ink); stroke-width: .07; animation: beckon .6s infinite alternate ease-in-out }

@keyframes beckon { to { translate: 0 -.2px } }
