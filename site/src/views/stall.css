section {
  display: flex;
  flex-direction: column;
  min-width: 0;
  border-bottom: 10px solid var(--oak);
  background: #dfe3cb;
}

header { display: flex; align-items: center; gap: 14px; padding: 8px 10px 4px }
header > div { margin-inline-end: auto }
h2 { font-size: 1.2rem; line-height: 1.1 }
p { margin: 0; color: var(--faint-ink); font-size: 0.78rem; line-height: 1.2; white-space: nowrap }
.price { text-align: end }
.price b { display: block; color: var(--ink); font: 700 1.2rem/1.1 var(--font-heading) }

.mix { display: flex; align-items: center; justify-content: space-between; gap: 6px; min-height: 30px; padding: 0 10px 2px; font-size: 0.82rem; white-space: nowrap }
.mix p { color: var(--alarm); white-space: normal }
.mix .segmented { background: #c9d0ae }
.mix button { flex: none; padding-inline: 9px; color: var(--ink) }

section > svg { display: block; width: 100%; max-height: 150px; margin-top: auto }
.line { fill: none; stroke: var(--faint-ink) }
.peg { fill: var(--oak) }
.note { fill: var(--faint-ink); font: italic 12px var(--font-heading); text-anchor: middle }
.takings { fill: var(--gain); font-size: 12px; font-weight: 700; text-anchor: middle }
.ordered { fill: var(--faint-ink); font: italic 12px var(--font-heading); text-anchor: middle }

.odd, .sale { transition: translate 0.3s }
.swinging { transform-origin: 7px 0; animation: swing 0.9s ease-out }
.arriving { animation: arrive 0.35s ease-out }

@keyframes swing { 0% { rotate: 30deg; opacity: 0 } 35% { rotate: -12deg; opacity: 1 } 70% { rotate: 5deg } }
@keyframes arrive { from { translate: 0 -60px; opacity: 0 } }

@media (620px < width < 1220px) {
  header { gap: 8px; padding-inline: 7px }
  .mix { flex-wrap: wrap; gap: 2px; padding-inline: 7px; font-size: 0.75rem }
  .mix button { min-width: 0; padding-inline: 6px; font-size: 0.8rem }
}
