/* It comes last and sticks, so it's always in sight, and nothing moves when it appears. It leaves
   over half the window to the rest, and scrolls if that isn't enough. */
#orders {
  position: sticky;
  bottom: 0;
  z-index: 4;
  order: 1;
  display: flex;
  flex-wrap: wrap;
  gap: 1px;
  max-height: calc(50dvh - 0.5rem);
  overflow: hidden auto;
  border: 2px solid var(--dark-oak);
  border-radius: 10px;
  outline: none;
  background: var(--rule);
  box-shadow: 0 -2px 10px #33261c40;
}

#offer, .order { display: flex; align-items: center; gap: 4px 12px; padding: 5px 12px }
#offer { flex: 1 1 100%; background: #fbe7a6 }
.order { flex: 1 1 20rem; background: var(--cream) }

svg { flex: none; width: 26px }
#offer svg { width: 38px }
h2 { font-size: 1.1rem; line-height: 1.2; text-wrap: wrap }
p { margin: 0; color: var(--ink); font-size: 0.85rem; line-height: 1.25 }
.terms { flex: 1 }
.output { color: var(--faint-ink) }
.answer { display: flex; align-items: center; justify-content: space-between; gap: 12px; max-width: 20rem }
.answer button { flex: none }
.to-mill { display: flex; flex-wrap: wrap; align-items: center; gap: 2px 8px; margin-top: 3px }
.to-mill button { padding-inline: 8px }
.to-mill span { flex: 1 1 6rem; color: var(--faint-ink); font-size: 0.8rem; line-height: 1.15 }
.snag { color: var(--alarm); font-weight: 700 }

@media (max-width: 620px) {
  #offer, .order { flex-wrap: wrap; gap: 4px 8px; padding-inline: 8px }
  .order > div { flex: 1 }
  #offer svg { width: 26px }
  h2 { font-size: 1rem }
  p { font-size: 0.8rem }
  .answer { flex: 1 1 100%; max-width: none }
}

/* On a phone that's held sideways, the words take the whole width, in as few lines as they can. */
@media (width > 500px) and (height < 568px) {
  #offer, .order { gap: 0 8px; padding: 2px 8px }
  #offer { display: grid; grid-template-columns: auto 1fr auto }
  #offer svg { grid-row: 1 / 3; width: 26px }
  h2 { font-size: 0.95rem }
  p, .to-mill span { font-size: 0.75rem; line-height: 1.15 }
  .answer { display: contents }
  .answer button { grid-area: 1 / 3 / 3 }
  .to-mill { margin-top: 1px }
}
