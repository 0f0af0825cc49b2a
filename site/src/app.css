main { max-width: 1440px; margin: 0 auto; padding: 0 16px 48px }

.room {
  overflow: hidden;
  border: 3px solid var(--dark-oak);
  border-radius: 10px;
  background: var(--floorboards);
}

/* The threads are drawn to these columns, so they have no gaps. */
.benches { display: grid; grid-template-columns: repeat(5, minmax(0, 2fr)) minmax(0, 3fr) }

@media (max-width: 1040px) {
  .benches { grid-template-columns: repeat(3, minmax(0, 1fr)) }
}

@media (max-width: 620px) {
  main { padding-inline: 6px }
  .benches { grid-template-columns: repeat(2, minmax(0, 1fr)) }
}
