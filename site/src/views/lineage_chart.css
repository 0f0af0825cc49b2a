.scroller { overflow-x: auto }
svg { display: block; width: 100%; min-width: 820px }
path { fill: none; stroke-linecap: round }

.rule { stroke: var(--rule) }
.today { stroke: var(--ink); stroke-dasharray: 2 4 }
.year { fill: var(--faint-ink); font-size: 12px; text-anchor: middle }
.surname { fill: var(--faint-ink); font: italic 14px var(--font-heading); text-anchor: end }
.name { fill: var(--ink); font: 13px var(--font-heading) }

.generation-0 { fill: #ecdfc1 }
.generation-1 { fill: #e0e4cc }
.generation-2 { fill: #dbe2e6 }

.knowing { stroke: var(--alarm); stroke-width: 4.5 }
.lesson { stroke: var(--alarm); stroke-width: 1.5 }
.ahead { stroke: var(--alarm); stroke-width: 2.5; stroke-dasharray: 0 6; opacity: 0.7 }
