ul { display: grid; gap: 0.15rem; margin: 0; padding: 0 }
li { display: grid; grid-template-columns: auto 1fr auto auto; align-items: center; gap: 0.45rem; margin: 0; min-height: 2.4rem }
/* A door's row keeps a line for the sign, so that no button moves when it's hung. */
.door { grid-template-columns: auto minmax(0, 1fr) auto auto auto; min-height: 3rem }
li > :global(svg) { width: 1.4rem; height: 1.4rem }
.blue { color: #7db2f2 }
.red { color: #f58076 }
.green { color: #6bcf9f }
.water { color: #6fd0e6 }

.name, .cover { display: grid; line-height: 1.2; white-space: nowrap }
b { font-weight: 600 }
small { color: var(--faint); font-size: 0.75rem; font-variant-numeric: tabular-nums }
.sign { color: var(--sand); font-weight: 600 }

.cover { width: 4.25rem; padding: 0.15rem 0; border-radius: 0.4rem; text-align: center; transition: background 0.4s }
.sandy { background: #6a4f36 }
.buried, .fenced { background: #b8432c; font-weight: 600 }
.sandy small, .buried small, .fenced small { color: inherit }

.broom { display: grid; grid-template-columns: auto 1fr 4rem; align-items: center; gap: 0.6rem }
output { color: var(--faint); text-align: end; font-variant-numeric: tabular-nums }

/* On the narrowest phones, a door's words need more of the row. */
@media (max-width: 22rem) {
  li { gap: 0.2rem }
  .cover { width: 3.5rem }
}
