/* A short tab would otherwise pull the page out from under the reader. */
.records { min-height: 32rem; margin-top: 14px }
figure { min-width: 0; margin: 16px 0 0 }
figcaption { margin-bottom: 8px; color: var(--faint-ink); font-size: 0.87rem }
h2 { color: var(--ink); font-size: 1.25rem }
.yearly { display: grid; grid-template-columns: repeat(auto-fit, minmax(290px, 1fr)); gap: 0 28px }

.chronicle { columns: 24rem; margin: 12px 0 0; padding: 0; font-size: 0.9rem; list-style: none }
.chronicle li { display: flex; gap: 10px; margin: 0; padding-block: 3px; break-inside: avoid }
.chronicle b { color: var(--alarm) }
.minor, .minor b { color: var(--faint-ink); font-weight: 400 }

@media (max-width: 620px) { .records { padding-inline: 8px } }
