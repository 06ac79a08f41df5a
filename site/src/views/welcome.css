section.panel { flex: 1; align-content: center; gap: 1.2rem; padding: 1.25rem }
h2 { font-size: 1.75rem; line-height: 1.15 }

/* Its room is kept while it's empty, so that the button doesn't move when a figure comes. */
.to-beat { min-height: 2.75rem; color: var(--sand); line-height: 1.375rem }
.to-beat p { margin: 0 }

.ways-in { display: grid; grid-template-columns: 1fr auto; gap: 0.5rem }
.ways-in > :global(button) { min-height: 2.75rem }
button { font-size: 1.05rem }
ul { display: grid; gap: 0.9rem; margin: 0; padding: 0 }
li { display: flex; gap: 0.75rem; margin: 0; color: var(--faint); font-size: 0.92rem; line-height: 1.4 }
li :global(svg) { flex: none; width: 1.4rem; height: 1.4rem; color: var(--sand) }
b { color: #f7edda }
.shelter :global(svg), .shelter b { color: #93bdf5 }
.lanes :global(svg), .lanes b { color: #6fd3c8 }
