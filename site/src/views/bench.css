section {
  display: flex;
  flex-direction: column;
  min-width: 0;
  border-bottom: 10px solid var(--oak);
  background: var(--plaster);
  box-shadow: inset -1px 0 var(--rule);
  transition: background 0.8s;
}

header { display: flex; align-items: center; gap: 7px; padding: 8px 10px 4px }
h2 { font-size: 1.2rem; line-height: 1.1 }
p { margin: 0; color: var(--faint-ink); font-size: 0.78rem; line-height: 1.2 }
.knowers { white-space: nowrap }
.few { color: var(--alarm); font-weight: 700 }
.waiting { margin-inline-start: auto; text-align: end }
.waiting b { display: block; color: var(--ink); font: 700 1.2rem/1.1 var(--font-heading) }

.jammed { background: #f3d2b8 }
.jammed .waiting b { color: var(--alarm) }

.next-machine { display: grid; align-items: center; min-height: 34px; padding: 0 8px 2px }
.next-machine p { font-style: italic; text-align: center }

.next-machine button {
  --spend-edge: var(--gain);
  justify-content: space-between;
  gap: 4px;
  min-width: 0;
  height: auto;
  min-height: 27px;
  padding: 1px 7px;
  box-shadow: none;
  line-height: 1.1;
  text-align: start;
  white-space: normal;
}

section > svg { display: block; width: 100%; max-height: 150px; margin-top: auto }

@media (1040px < width < 1220px), (width <= 620px) {
  header { gap: 2px; padding-inline: 7px }
  header > :global(svg) { display: none }
  .next-machine { padding-inline: 5px }
}

@media (max-width: 620px) {
  p { font-size: 0.72rem }
  section > svg { max-height: 88px }
}
