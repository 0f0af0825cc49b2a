.machine { stroke-linecap: round; stroke-linejoin: round; animation: install 0.5s ease-out }

.mark-0 { --body: transparent; --edge: #cdb98f; --brass: transparent; stroke-dasharray: 2 3; animation: none }
.mark-1 { --body: #7a4f2c; --edge: #442a15; --brass: #d9ae4c }
.mark-2 { --body: #35594a; --edge: #1b3028; --brass: #d9ae4c }
.mark-3 { --body: #6b7d8f; --edge: #313d4a; --brass: #f0cd58 }

.body { fill: var(--body); stroke: var(--edge) }
.brass { fill: var(--brass); stroke: var(--edge); stroke-width: 0.8 }
.legs, .wheel, .belt, .treadle, .wire, .needles, .pipe { fill: none; stroke: var(--edge) }
.machine:not(.mark-0) :is(.legs, .treadle, .pipe) { stroke-width: 4 }
.machine:not(.mark-0) .wheel { stroke-width: 2 }
.gilding { stroke: var(--brass); stroke-width: 1.5 }
.cards { fill: var(--cream); stroke: var(--edge); stroke-width: 0.8 }
.holes { stroke: var(--edge); stroke-width: 2; stroke-dasharray: 0 4 0 7 }
.steam { fill: white; opacity: 0 }

/* An idle machine stops where it is, so that its wheel doesn't jump back. */
.machine { --gear: paused }
.working { --gear: var(--motion) }
.wheel { animation: turn 0.7s linear infinite var(--gear) }
.shuttling { animation: shuttle 0.25s ease-in-out infinite alternate var(--gear) }
.stitching, .needles, .treadle { animation: stitch 0.12s infinite alternate var(--gear) }
.steam { animation: puff 1.6s ease-out infinite var(--motion) }
.later { animation-delay: -0.8s }

@keyframes install { from { translate: 0 -30px; opacity: 0 } }
@keyframes turn { to { rotate: 360deg } }
@keyframes shuttle { from { translate: -9px 0 } to { translate: 9px 0 } }
@keyframes stitch { to { translate: 0 2.5px } }
@keyframes puff { from { opacity: 0.95 } to { translate: -6px -26px; opacity: 0 } }
