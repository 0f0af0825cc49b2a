section { display: flex; flex-direction: column; min-width: 0 }

.slate {
  position: relative;
  flex: 1;
  margin: 0 3px 6px;
  padding: 6px 6px 7px;
  border-radius: 6px;
  background: var(--paper);
  box-shadow: 0 1px 2px #53351f55;
}

h3 { overflow: hidden; padding-inline: 3px; font-size: 1.05rem; line-height: 1.2; white-space: nowrap; text-overflow: ellipsis }
h3 small { color: var(--faint-ink); font-size: 0.8rem; font-weight: 400 }
p { margin: 0; padding-inline: 3px; color: var(--faint-ink); font-size: 0.78rem; line-height: 1.3 }
.soon { color: var(--alarm); font-weight: 700 }

.skills { display: grid; gap: 2px; margin-block: 5px }
.duty { font-style: italic }

@media (max-width: 620px) {
  .slate { margin-inline: 1px; padding-inline: 2px }
  h3 small { display: none }
  p { padding-inline: 1px; font-size: 0.68rem }
  .duty { min-height: 2.6em }
}
