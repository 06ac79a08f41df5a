.board { position: relative }
canvas { display: block; width: 100%; aspect-ratio: 3 / 2; border-radius: 0.6rem; touch-action: none; user-select: none }
.can-grab { cursor: grab }
.is-grabbing { cursor: grabbing }

.notices { position: absolute; inset: 0.6rem 0.6rem auto; display: flex; flex-wrap: wrap; justify-content: center; gap: 0.3rem; pointer-events: none }
.notices p { margin: 0; padding: 0.25rem 0.8rem; border-radius: 1rem; background: rgb(35 26 34 / 0.85) }
.notices .urgent { background: #b02e1c; font-weight: 600 }
.notices .whose { font-weight: 600 }
.left-alone .notices .whose { background: var(--paper); color: var(--ink) }
.left-alone canvas { outline: 3px dashed var(--paper); outline-offset: 1px }

/* On a phone they go under the map. Two rows are kept for them, so that the buttons stay put too. */
@media (max-width: 52rem), (max-height: 30rem) {
  .notices { position: static; align-content: center; min-height: 3.5rem; margin-block: 0.4rem -0.35rem; font-size: 0.75rem; line-height: 1rem }
  .notices p { padding-inline: 0.6rem; background: var(--panel); text-align: center }
}

/* If it's held sideways, that would be off the screen, so they go above. */
@media (max-height: 30rem) {
  .board { display: grid }
  .notices { order: -1; align-content: end; height: 3.5rem; margin-block: -0.5rem 0.3rem }
}
