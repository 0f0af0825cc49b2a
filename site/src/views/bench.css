section {
  display: flex;
  flex-direction: column;
  min-width: 0;
  border-bottom: 10px solid var(--oak);
  background: var(--plaster);
  box-shadow: inset -1px 0 var(--rule);
}

header { display: flex; align-items: center; gap: 7px; padding: 8px 10px 4px }
h2 { font-size: 1.2rem; line-height: 1.1 }
p { margin: 0; color: var(--faint-ink); font-size: 0.78rem; line-height: 1.2 }
.knowers { white-space: nowrap }
.few { color: var(--alarm); font-weight: 700 }
.waiting { margin-inline-start: auto; text-align: end }
.waiting b { display: block; color: var(--ink); font: 700 1.2rem/1.1 var(--font-heading) }

section > svg { display: block; width: 100%; margin-top: auto }

.offer { display: grid; align-items: center; min-height: 30px; padding: 0 8px 2px }
.offer p { font-style: italic; text-align: center }
.offer button { justify-content: space-between; min-width: 0; padding-inline: 8px; font-size: 0.82rem }
.offer button:enabled { border-color: var(--gain); background: #f3f8e8; color: #274a22 }
.offer button:enabled:hover { background: #e2efcf }
.offer button:disabled { border-color: var(--rule); background: none; color: var(--faint-ink); opacity: 0.8; box-shadow: none }

section { transition: background 0.8s }
.jammed { background: #f3d2b8 }
.jammed .waiting b { color: var(--alarm) }
