ol { display: grid; grid-template-columns: repeat(7, minmax(0, 1fr)); gap: 0.3rem; height: 3.5rem; margin: 0; padding: 0; container-type: inline-size }

li {
  position: relative;
  display: flex;
  align-items: center;
  justify-content: center;
  gap: 0.45rem;
  margin: 0;
  overflow: hidden;
  border-radius: 0.5rem;
  background: var(--panel);
}

li[aria-current] { background: #54404a }
li.past { opacity: 0.4 }
li :global(svg) { flex: none; width: 1.6rem; height: 1.6rem; color: var(--sand) }
.stiff :global(svg), .gale :global(svg) { fill: currentColor }
.gale :global(svg), .gale b { color: #ff8f73 }
span { display: grid; line-height: 1.2 }
small { color: var(--faint); font-size: 0.75rem }
b { font-size: 0.85rem; font-weight: 600; white-space: nowrap }
i { position: absolute; inset: auto auto 0 0; height: 3px; background: var(--sand) }

@container (max-width: 46rem) {
  li { flex-direction: column; gap: 0 }
  b { display: none }
}
