.lost-save { background: var(--paper); color: var(--ink) }
h2 { margin-bottom: 16px; outline: none; font-size: 1.4rem; font-style: italic }
p { color: var(--ink) }
