svg { position: absolute; inset: 0 0 auto; width: 100%; pointer-events: none }

.thread {
  fill: none;
  stroke: var(--yarn);
  stroke-width: 1.8;
  transition: d 0.3s ease-out, stroke 0.3s;
}

/* The chairs no longer stand in one row under the table. */
@media (max-width: 1040px) { svg { display: none } }
