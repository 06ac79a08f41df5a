.board { position: relative; border-radius: 0.6rem; overflow: hidden }
canvas { display: block; width: 100%; aspect-ratio: 3 / 2; touch-action: none; user-select: none }
.can-grab { cursor: grab }
.is-grabbing { cursor: grabbing }

.notices { position: absolute; inset: 0.6rem 0.6rem auto; display: flex; flex-wrap: wrap; justify-content: center; gap: 0.3rem; pointer-events: none }
.notices p { margin: 0; padding: 0.25rem 0.8rem; border-radius: 1rem; background: rgb(35 26 34 / 0.85) }
.notices .urgent { background: #b02e1c; font-weight: 600 }

@media (max-width: 52rem) {
  .notices { inset: 0.3rem 0.3rem auto; font-size: 0.75rem }
}
