.ending { width: min(1080px, 100vw - 16px); max-width: none; background: var(--paper); color: var(--ink); text-align: center }

.washing { display: block; width: min(100%, 460px); margin: 0 auto }
.washing path { stroke: var(--faint-ink) }

h2 { margin: 8px 0; outline: none; font-size: 2rem; font-style: italic }
.story, .orders-filled { max-width: 42rem; margin: 0 auto; color: var(--ink); font: 1.1rem/1.45 var(--font-heading); text-wrap: balance }

dl { display: flex; flex-wrap: wrap; justify-content: center; gap: 8px 40px; margin: 20px 0 }
dt { color: var(--faint-ink); font-size: 0.8rem; font-weight: 400 }
dd { margin: 0; font: 700 1.5rem/1.2 var(--font-heading) }

footer { display: flex; flex-wrap: wrap; justify-content: center; gap: 8px }
