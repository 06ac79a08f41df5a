hgroup p { margin: 0 0 0.15rem; color: var(--faint) }
h2 { color: var(--sand); font-size: 1.55rem; font-style: italic; line-height: 1.15; outline: none }

dl { display: grid; grid-template-columns: repeat(3, auto); justify-content: space-between; gap: 0.5rem; margin: 0 }
dt { color: var(--faint); font-size: 0.72rem; font-weight: 400 }
dd { margin: 0; font-size: 1.1rem; font-weight: 600 }

.measures { grid-template-columns: repeat(4, auto); gap: 0.75rem; padding-bottom: 0.6rem; border-bottom: 1px solid var(--line) }
.measures div { display: grid; align-content: space-between; gap: 0.15rem }
.measures dt { max-width: 4.5rem; line-height: 1.2 }

.again { display: grid; grid-template-columns: 1fr 1fr; gap: 0.5rem }
.again > :global(button[aria-haspopup]) { grid-column: 1 / -1 }

.time-lapse { display: flex; align-items: center; gap: 0.75rem; height: 3.5rem; padding: 0 0.75rem; border-radius: 0.6rem; background: var(--panel) }
input[type="range"] { flex: 1; min-width: 0 }
span { width: 8.5rem; text-align: end; font-variant-numeric: tabular-nums }
label { display: flex; align-items: center; gap: 0.5rem; min-height: 2.75rem; margin: 0; white-space: nowrap }

/* Where the map is narrow, the slider gets a row to itself. */
@media (max-width: 64rem) {
  .time-lapse { display: grid; grid-template-columns: auto 1fr auto; row-gap: 0; height: auto; padding-top: 0.5rem }
  input[type="range"] { grid-column: span 2; width: 100% }
  span { grid-column: span 2; text-align: start }
}
