section {
  display: flex;
  flex-direction: column;
  border-inline-end: 1px solid var(--rule);
  border-bottom: 10px solid var(--oak);
  background: var(--plaster);
}

header { display: flex; align-items: center; gap: 7px; padding: 8px 10px 4px }
h2 { font-size: 1.2rem; line-height: 1.1 }
p { margin: 0; color: var(--faint-ink); font-size: 0.78rem; line-height: 1.2 }
.knowers { white-space: nowrap }
.few { color: var(--alarm); font-weight: 700 }
.waiting { margin-inline-start: auto; text-align: end }
.waiting b { display: block; color: var(--ink); font: 700 1.2rem/1.1 var(--font-heading) }

section > svg { display: block; width: 100%; margin-top: auto }
