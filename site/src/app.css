/* Needles and wheels move only while the clock does. */
.game { --motion: paused; min-height: 100dvh; background: var(--paper); color: var(--ink) }
.running { --motion: running }

main { max-width: 1440px; margin: 0 auto; padding: 0 16px 48px }

.room {
  overflow: hidden;
  border: 3px solid var(--dark-oak);
  border-radius: 10px;
  background: var(--floorboards);
}

/* The threads are drawn to these columns, so they have no gaps. */
.benches { display: grid; grid-template-columns: repeat(5, minmax(0, 2fr)) minmax(0, 3fr) }
.seats { position: relative; display: grid; grid-template-columns: repeat(8, minmax(0, 1fr)); padding-top: 1.8% }

@media (max-width: 1040px) {
  .seats { grid-template-columns: repeat(4, minmax(0, 1fr)) }
  .benches { grid-template-columns: repeat(3, minmax(0, 1fr)) }
}

@media (max-width: 620px) {
  main { padding-inline: 6px }
  .benches, .seats { grid-template-columns: repeat(2, minmax(0, 1fr)) }
}
