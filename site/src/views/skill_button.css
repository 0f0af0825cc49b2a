.skill {
  --bar: #dcc9a0;

  position: relative;
  display: flex;
  align-items: center;
  gap: 4px;
  overflow: hidden;
  width: 100%;
  height: 24px;
  min-height: 0;
  padding: 0 6px;
  border: 1px solid transparent;
  border-radius: 4px;
  background: #f1e8d2;
  color: var(--ink);
  font-size: 0.8rem;
  white-space: nowrap;
  cursor: pointer;
}

.skill > :global(*) { position: relative }
.skill :global(svg) { flex: none; width: 13px; height: 13px }
.skill .level { position: absolute; inset: 0 auto 0 0; background: var(--bar) }
.figure { margin-inline-start: auto }
.falling { margin-inline-end: 2px; color: var(--alarm); font-weight: 700 }

.heel { --bar: #eba896 }
.heel:not(.unknown) { font-weight: 700 }
.fading .level { opacity: 0.55 }

.unknown { --bar: #bcd3a4; border: 1px dashed #b8a582; background: none; color: var(--faint-ink) }
.unknown .figure { font-size: 0.72rem; font-style: italic }
.lost { border-color: transparent }
.lost .step { text-decoration: line-through }

.skill:hover:enabled { border-color: var(--oak) }
.skill[aria-pressed="true"] { border: 1px solid var(--dark-oak); box-shadow: 0 0 0 1px var(--dark-oak); color: var(--ink) }

.skill:disabled { opacity: 1; cursor: default }

@media (1040px < width < 1220px), (width <= 620px) { .roomy { display: none } }
@media (max-width: 620px) { .skill { gap: 1px; padding-inline: 3px; font-size: 0.75rem } }
@media (pointer: coarse) { .skill { height: 32px } }
