@import "stet/look";

@palette { color: #e8a35c; gray: warm }

:root {
  --font-heading: "Iowan Old Style", "Palatino Linotype", Palatino, Georgia, "Liberation Serif", serif;
  --dusk: #231a22;
  --panel: #31252e;
  --line: #4a3944;
  --sand: #f0bd7e;
  --faint: #c2aeaa;
  --paper: #f7edda;
  --ink: #3d2a26;
}

body { background: var(--dusk) }

/* The look's own surfaces are tinted to match the dusk. */
.dark { --secondary: #46353f; --accent: #57434e; --muted: #3a2c35; --popover: #31252e }
button[aria-pressed="true"] { background: var(--sand); color: var(--ink) }

/* A tooltip may lie over another button, which still has to get its clicks. */
.tip { pointer-events: none }

/* On a wide screen, the map is as large as will fit without scrolling. */
.game {
  --side: 21rem;
  --map: clamp(26rem, min(100vw - var(--side) - 3rem, (100dvh - 9.75rem) * 1.5), 100rem);
  display: grid;
  grid-template-columns: var(--map) var(--side);
  gap: 0.75rem 1rem;
  justify-content: center;
  align-content: center;
  min-height: 100dvh;
  padding: 0.75rem 1rem;
  background: var(--dusk);
  color: #f7edda;
}

.game > header { grid-column: 1 / -1; display: flex; flex-wrap: wrap; align-items: center; gap: 0.25rem 1.25rem; min-height: 2.5rem }
.game > header > * { margin-block: 0 }
h1 { font-size: 1.75rem; font-style: italic; font-weight: 600; color: var(--sand) }
h2 { margin: 0; font-family: var(--font-heading); font-size: 1.25rem; letter-spacing: 0 }
.now { color: var(--faint); font-variant-numeric: tabular-nums }
.now strong { color: #f7edda; margin-inline-end: 0.6rem }
.controls { display: flex; gap: 0.25rem; margin-inline-start: auto }

.land { display: grid; gap: 0.75rem; align-content: start; min-width: 0 }

/* The side is as tall as the map and what's under it, and scrolls if it has more. */
.side-column { display: flex; flex-direction: column; gap: 0.75rem; contain: size; overflow-y: auto }
.panel { display: grid; gap: 0.7rem; padding: 0.9rem 1rem; border-radius: 0.6rem; background: var(--panel) }

@media (max-width: 52rem) {
  .game { grid-template-columns: minmax(0, 1fr); align-content: start; padding: 0.5rem }
  h1 { font-size: 1.25rem }
  .game > header { column-gap: 0.5rem }
  .now { order: 1; width: 100% }
  .side-column { contain: none; overflow-y: visible }
}
