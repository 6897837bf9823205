.visit { display: grid; gap: 0.6rem; padding-bottom: 0.5rem; break-inside: avoid }
.visit > header { display: flex; gap: 1rem; align-items: start; justify-content: space-between }
.visit > header .badge { flex: none }
.visit h2 { font-size: 1.3rem }
.visit h2 a { color: inherit; text-decoration: none }
.visit h2 a:hover { text-decoration: underline }
.finished { background: color-mix(in srgb, var(--good) 6%, var(--card)) }

.reminder {
  display: flex;
  gap: 0.5rem;
  padding: 0.5rem 0.75rem;
  border-radius: var(--radius);
  background: color-mix(in srgb, var(--brass) 16%, transparent);
  font-size: 0.9em;
}
.reminder :global(svg) { flex: none; margin-top: 0.2em }
