.spring { --sky: #cfe6ee; --fell: #9fbf8a; --meadow: #bcd58a }
.summer { --sky: #b5dcf0; --fell: #86ad78; --meadow: #a5c66f }
.autumn { --sky: #e6dfcb; --fell: #bd9a6a; --meadow: #cdbb74 }
.winter { --sky: #cbd5de; --fell: #e4e9ee; --meadow: #f7f9fb }

.sky, .fell, .meadow { transition: fill 1.5s }
.sky { fill: var(--sky) }
.fell { fill: var(--fell) }
.meadow { fill: var(--meadow) }
.sun { fill: #fbeeb0 }

.frame, .bars { fill: none; stroke: var(--oak) }
.frame { stroke-width: 4.5 }
.bars { stroke-width: 1.5 }

.fleece { fill: #fffdf6; stroke: #b9b3a2; stroke-width: 0.5 }
.face { fill: var(--ink) }
.shanks { stroke: var(--ink) }

.mill { animation: rise 1.5s }
.brick { fill: #6e4438 }
.lights { stroke: #f0d078; stroke-width: 2.5; stroke-dasharray: 2.5 2 }
.smoke { fill: #6b6660; opacity: 0.5; animation: drift 3s linear infinite var(--motion) }
.later { animation-delay: -1.5s }

@keyframes rise { from { opacity: 0 } }
@keyframes drift { to { translate: 9px -16px; opacity: 0 } }
