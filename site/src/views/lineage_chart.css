.scroller { overflow-x: auto }

/* At its narrowest, its text is drawn 12px high. */
svg { display: block; width: 100%; min-width: 920px; font-size: 14.5px }
path { fill: none; stroke-linecap: round }

.rule { stroke: var(--rule) }
.today { stroke: var(--ink); stroke-dasharray: 2 4 }
.year { fill: var(--faint-ink); text-anchor: middle }
.surname { fill: var(--faint-ink); font: italic 1em var(--font-heading); text-anchor: end }
.name { fill: var(--ink); font: 1em var(--font-heading) }

.generation-0 { fill: #ecdfc1 }
.generation-1 { fill: #e0e4cc }
.generation-2 { fill: #dbe2e6 }

.knowing { stroke: var(--alarm); stroke-width: 4.5 }
.lesson { stroke: var(--alarm); stroke-width: 1.5 }
.ahead { stroke: var(--alarm); stroke-width: 2.5; stroke-dasharray: 0 6; opacity: 0.7 }
