/* The room that the rest of the page leaves for the whole bar, and for the row that never scrolls away. */
:global(:root) { --top-bar-height: 62px; --top-bar-pinned-height: 4rem }

header { position: sticky; top: 0; z-index: 5; background: var(--paper) }

/* It never wraps, since the toasts hang just below it. In a wider font the title gives way. */
.bar {
  display: flex;
  align-items: center;
  gap: 4px 16px;
  max-width: 1440px;
  margin: 0 auto;
  padding: 10px 18px;
}

h1 { flex: 1; overflow: hidden; font-size: 1.9rem; font-style: italic; text-overflow: ellipsis; white-space: nowrap }

.bar > dl { display: flex; gap: 12px; margin: 0 }
dt { color: var(--faint-ink); font-size: 0.75rem; font-weight: 400; line-height: 1.2 }
dd { margin: 0; font: 700 1.35rem/1.2 var(--font-heading); white-space: nowrap }
#date { min-width: 6.6em }
#purse { min-width: 3.6em }
.owing { color: var(--alarm) }

.controls { display: flex; align-items: center; gap: 8px }
.play { min-width: 6.4em }
.extras { display: flex }

/* The title scrolls away, and the date and the clock stay. */
@media (max-width: 1040px) {
  :global(:root) { --top-bar-height: 96px }
  header { top: -46px }
  .bar { display: grid; grid-template-columns: 1fr auto; grid-template-rows: 40px auto; gap: 2px 4px; padding: 6px 16px }
  h1 { grid-area: 1 / 1 / 2 / 3; font-size: 1.6rem }
  .extras { grid-area: 1 / 2; justify-self: end }
}

@media (max-width: 620px) {
  .bar { padding-inline: 8px }
  .bar > dl { gap: 6px }
  .last-year { display: none }
  dt { font-size: 0.7rem }
  dd { font-size: 1.02rem }
  .controls { gap: 4px }
  .controls button { min-width: 0; padding-inline: 8px }
  .controls .play { width: 4.2em }
  .play :global(svg) { display: none }
}

@media (max-width: 380px) {
  .bar { padding-inline: 4px }
  dt { font-size: 0.62rem }
  dd { font-size: 0.9rem }
  #date { min-width: 6.2em }
  .controls button { padding-inline: 5px; font-size: 0.85rem }
  .controls .play { width: 3.8em }
}
