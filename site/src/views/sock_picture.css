.sock { stroke: var(--dark-yarn); stroke-width: 0.8; stroke-linejoin: round; stroke-linecap: round }
.piece, .ball { fill: var(--yarn) }
.heel, .toe { fill: var(--cream) }
.ribbing, .winding { fill: none }
.pattern { display: none; fill: none; stroke: var(--cream); stroke-width: 1.2 }
.fancy .pattern { display: inline }
.fancy .cuff { fill: var(--cream) }
.fancy .winding { stroke: var(--cream); stroke-width: 1.4 }
.hand-knitted :is(.heel, .toe), .bow { fill: #ffd23f }

.icon-of-step { flex: none; width: 24px; height: 32px }
.icon-of-step path { fill: var(--paper); stroke: var(--faint-ink); stroke-linejoin: round }
.icon-of-step .picked { fill: var(--alarm) }
