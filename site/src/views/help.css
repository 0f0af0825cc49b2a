.help { width: min(1080px, 100vw - 16px); max-width: none; background: var(--paper); color: var(--ink) }
h2 { margin-bottom: 12px; outline: none; font-size: 1.6rem; font-style: italic }
h3 { color: var(--alarm); font-size: 1.1rem }
p { margin: 2px 0 0; font-size: 0.9rem; line-height: 1.4 }
.topics { display: grid; grid-template-columns: repeat(auto-fit, minmax(260px, 1fr)); gap: 14px 28px }

@media (pointer: coarse) { .help :global(dl) { display: none } }
