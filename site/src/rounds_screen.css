.visit { display: grid; gap: 0.6rem; break-inside: avoid }
.visit > * { max-width: none; margin: 0 }
.visit > header { display: flex; flex-wrap: nowrap; gap: 1rem; align-items: start; justify-content: space-between }
.visit > header .badge { flex: none }
.visit h2 { font-size: 1.45rem }
.visit h2 a { color: inherit; text-decoration: none }
.visit h2 a:hover { text-decoration: underline }
.where { display: flex; flex-wrap: wrap; gap: 0.1rem 1.25rem }
.where > span { display: flex; gap: 0.4rem; align-items: center }
.finished { background: color-mix(in srgb, var(--good) 6%, var(--card)) }

.extras > * { margin: 0 }
.extras h3 { margin-bottom: 0.4rem; font-size: 1.05rem; color: var(--muted-foreground) }
.visit > footer {
  display: flex;
  flex-wrap: wrap;
  gap: 0.75rem;
  align-items: center;
  justify-content: space-between;
  padding-top: 0.75rem;
  border-top: 1px solid var(--border);
}
.visit > footer button { min-height: 2.75rem }
.next-visit p { margin: 0; font-weight: 600 }
.next-visit .muted { font-size: 0.9em; font-weight: normal }

.reminder {
  display: flex;
  gap: 0.5rem;
  padding: 0.5rem 0.75rem;
  border-radius: var(--radius);
  background: color-mix(in srgb, var(--brass) 16%, transparent);
  font-size: 0.9em;
}
.reminder :global(svg) { flex: none; margin-top: 0.2em }

/* On a phone the totals keep to one row, so that the first house is in view. */
@media (width < 40rem) {
  .stats { display: grid; grid-template-columns: repeat(4, 1fr); gap: 0.75rem }
  .stats dt { max-width: 4.25rem; font-size: 0.8rem; line-height: 1.2 }
  .visit > footer button { width: 100% }
}
