.records { margin-top: 20px }
figure { min-width: 0; margin: 16px 0 0 }
figcaption { margin-bottom: 8px; color: var(--faint-ink); font-size: 0.87rem }
h2 { color: var(--ink); font-size: 1.25rem }
.yearly { display: grid; grid-template-columns: repeat(auto-fit, minmax(290px, 1fr)); gap: 0 28px }
