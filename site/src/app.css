/* Needles and wheels move only while the clock does. */
.game { --motion: paused; --background: var(--paper); min-height: 100dvh; background: var(--paper); color: var(--ink) }
.running { --motion: running }

main { display: flex; flex-direction: column; max-width: 1440px; margin: 0 auto; padding: 0 16px 48px }

.room {
  overflow: hidden;
  border: 3px solid var(--dark-oak);
  border-radius: 10px;
  background: var(--floorboards);
}

/* The threads are drawn to these columns, so they have no gaps. */
.benches { display: grid; grid-template-columns: repeat(5, minmax(0, 2fr)) minmax(0, 3fr) }
.seats { position: relative; display: grid; grid-template-columns: repeat(8, minmax(0, 1fr)); padding-top: 1.8% }

@media (max-width: 1040px) {
  .seats { grid-template-columns: repeat(4, minmax(0, 1fr)) }
  .benches { grid-template-columns: repeat(3, minmax(0, 1fr)) }
}

/* Three benches share the first row and two the second, and the market has the third. */
@media (max-width: 620px) {
  main { padding-inline: 4px }
  .benches { grid-template-columns: repeat(6, minmax(0, 1fr)) }
  .benches > :global(*) { grid-column: span 2 }
  .benches > :global(:nth-child(n + 4)) { grid-column: span 3 }
  .benches > :global(:last-child) { grid-column: span 6 }
}
