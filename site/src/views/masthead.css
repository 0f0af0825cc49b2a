header { position: sticky; top: 0; z-index: 5; background: var(--paper) }

.bar {
  position: relative;
  display: flex;
  flex-wrap: wrap;
  align-items: center;
  gap: 4px 24px;
  max-width: 1440px;
  margin: 0 auto;
  padding: 10px 18px;
}

h1 { margin-inline-end: auto; font-size: 1.9rem; font-style: italic; white-space: nowrap }

dl { display: flex; gap: 12px; margin: 0 }
dt { color: var(--faint-ink); font-size: 0.75rem; font-weight: 400; line-height: 1.2 }
dd { margin: 0; font: 700 1.35rem/1.2 var(--font-heading); white-space: nowrap }
#date { min-width: 6.6em }
#purse { min-width: 3.6em }
.owing { color: var(--alarm) }

.controls { display: flex; align-items: center; gap: 8px }
.play { min-width: 6.4em }
