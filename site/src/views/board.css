.board { position: relative; border-radius: 0.6rem; overflow: hidden }
canvas { display: block; width: 100%; aspect-ratio: 3 / 2; touch-action: none; user-select: none }
.can-grab { cursor: grab }
.is-grabbing { cursor: grabbing }
