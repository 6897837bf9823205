.card { display: grid; grid-template-rows: auto auto 1fr auto; gap: 0.75rem; margin: 0 }
.card > * { margin: 0 }
.facts { display: grid; gap: 0.35rem; padding: 0 }
.facts li { display: flex; gap: 0.5rem; margin: 0 }
.facts :global(svg) { flex: none; margin-top: 0.2em; color: var(--primary-text) }
