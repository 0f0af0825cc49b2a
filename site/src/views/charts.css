svg { display: block; width: 100% }
.rule { stroke: var(--rule) }
text { fill: var(--faint-ink); font-size: 11px }
.value { text-anchor: end }
.year { text-anchor: middle }

.heel { --color: var(--alarm) }
.foot { --color: #e3c47c }
.toe { --color: #b89bba }
.leg { --color: #8fa9c9 }
.cuff { --color: #a9c08f }
.plain-socks { --color: #41679f }
.fancy-socks { --color: #b07d12 }
.purse { --color: var(--gain) }

.share { fill: var(--color); shape-rendering: crispEdges }
.line { fill: none; stroke: var(--color); stroke-width: 2.5; stroke-linecap: round; stroke-linejoin: round }

.legend { display: flex; justify-content: center; gap: 14px; margin: 2px 0 0; padding: 0; font-size: 0.8rem; list-style: none }
.legend li { margin: 0 }
.legend li::before { content: ""; display: inline-block; width: 10px; height: 10px; margin-inline-end: 5px; border-radius: 2px; background: var(--color) }
