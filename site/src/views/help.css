.help { width: min(50rem, 100vw - 1rem); max-width: none }
h2 { margin-bottom: 1rem; font-size: 1.5rem; outline: none }
h3 { margin: 1.25rem 0 0.4rem }
p { margin: 0.4rem 0; color: var(--faint) }
.topics { display: grid; grid-template-columns: 1fr 15rem; gap: 2rem; align-items: start }
.grievances { display: flex; flex-wrap: wrap; gap: 0.3rem; margin: 0; padding: 0; list-style: none }
.grievances li { margin: 0; padding: 0.1rem 0.6rem; border-radius: 1rem; background: var(--secondary) }
.titles { margin: 0.4rem 0; color: var(--faint) }
.titles li { margin: 0 }
.titles b { color: #f7edda; font-weight: 600 }

@media (max-width: 44rem) {
  .topics { grid-template-columns: 1fr }
}
