/* Its height doesn't follow its words, so the buttons below stay under the pointer. */
.noticeboard { --advice-height: 62px; display: grid; grid-template-columns: 3fr 2fr; gap: 8px; margin-bottom: 8px }

#advice, #news { overflow: auto; padding: 2px 12px; border-radius: 8px; line-height: 1.25 }

#advice { grid-area: 1 / 1; display: flex; align-items: center; gap: 12px; height: var(--advice-height); background: #2f3b36; color: #f4eedd; transition: background 0.4s }
#advice.trouble { background: var(--alarm); color: white }
#advice :global(svg) { flex: none; width: 22px; height: 22px }
#advice p { margin: auto 0; font-size: 0.87rem }
#advice b { display: block; font: 700 1.05rem/1.25 var(--font-heading) }

/* Several troubles are set smaller, to fit the same room. It grows if it must, so that none is hidden. */
#advice.several { height: auto; min-height: var(--advice-height) }
#advice.several p { font-size: 0.8rem; line-height: 1.12 }
#advice.several b { font: inherit; font-weight: 700 }

.reopen { grid-area: 1 / 1; z-index: 1; place-self: center end; margin-inline-end: 12px }
#advice:has(+ .reopen) { padding-inline-end: 144px }

#news { display: grid; align-content: safe center; gap: 2px; height: 62px; margin: 0; border: 1px solid var(--rule); font-size: 0.82rem; list-style: none }
#news li { display: flex; gap: 8px; margin: 0; border-radius: 3px; animation: fresh 3s }
#news b { color: var(--alarm) }

@keyframes fresh { from { background: #f6dc8a } }

@media (max-width: 1040px) { .noticeboard { grid-template-columns: 1fr } }
@media (max-width: 620px) {
  .noticeboard { --advice-height: 112px }
  #advice.several b { display: inline }
  #advice.several p > ::after { content: " " }
  #advice.several :global(svg) { display: none }
  #news { height: 76px }
}
