.homecoming { display: grid; gap: 0.25rem; align-content: start; border-top: 3px solid var(--brass) }
.homecoming > * { margin: 0 }
h3 { font-size: 1.15rem }
h3 a { color: inherit; text-decoration: none }
h3 a:hover { text-decoration: underline }
.homecoming > .back { margin-bottom: 0.5rem; color: var(--muted-foreground) }
.homecoming > :global(.alert) { margin: 0 0 0.4rem; font-size: 0.9em }
dl { display: grid; grid-template-columns: auto 1fr; gap: 0.4rem 0.85rem; font-size: 0.9em }
dt { margin: 0; font-weight: 600; color: var(--foreground); white-space: nowrap }
dd { margin: 0 }
.early { grid-column: 2; margin-top: -0.4rem; color: var(--muted-foreground) }
