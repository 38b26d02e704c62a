.scene { display: block; width: 100%; stroke-linecap: round; stroke-linejoin: round }

#board { cursor: pointer; touch-action: none; user-select: none; -webkit-tap-highlight-color: transparent }
#board:focus { outline: none }
#board:focus-visible { outline: 2px solid #f3e6cb55; outline-offset: 4px; border-radius: 2% }
#board.dragging, #board.dragging :global(*) { cursor: grabbing }

.cord-to-come { fill: none; stroke: var(--cord); stroke-width: .2; opacity: .3 }
.hint path { fill: #fff; stroke: #2b1a16; stroke-width: .07; animation: beckon .6s infinite alternate ease-in-out }

@keyframes beckon { to { translate: 0 -.2px } }
