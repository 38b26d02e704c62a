#bench { display: block; width: 100%; stroke-linecap: round; stroke-linejoin: round; touch-action: manipulation }

/* Nothing swings or rolls here. */
#bench :global(.leaf), #bench :global(.ball) { transition: none; cursor: inherit }

.margin { fill: #b4552d }
.names { fill: #fff6e0; font-size: .68px; font-weight: 600; text-anchor: middle; dominant-baseline: central }
.place { fill: #a98358 }
.picked { fill: none; stroke: var(--cord); stroke-width: .12 }
.sketch { opacity: .6 }

.way { fill: none; stroke: var(--cord); stroke-width: .2 }
.way.other { stroke: #17336b; stroke-dasharray: .2 .36 }

.cursor { fill: #fff4; stroke: #17336b; stroke-width: .1; opacity: 0 }
#bench:focus .cursor { opacity: 1 }
@media (hover: hover) { #bench:hover .cursor { opacity: 1 } }
