.chart {
  overflow-x: auto;
  border: 1px solid var(--border);
  border-radius: calc(var(--radius) * 1.5);
  background: var(--card);
}
.line {
  display: grid;
  grid-template-columns: clamp(7rem, 15vw, 11rem) repeat(28, minmax(2rem, 1fr));
  min-width: min-content;
  min-height: 2.9rem;
}
.line + .line { border-top: 1px solid var(--border) }
.line > * { grid-row: 1 }
.label {
  position: sticky;
  z-index: 1;
  left: 0;
  grid-column: 1;
  align-content: center;
  padding: 0.25rem 0.75rem;
  background: var(--card);
  font-weight: 500;
  line-height: 1.2;
  overflow-wrap: anywhere;
}
.off { background: var(--muted) }

.days > :not(.label), .total { display: grid; place-content: center; text-align: center }
.days small { font-size: 0.7rem; color: var(--muted-foreground) }
.days > .today { background: var(--primary); color: var(--primary-foreground) }
.today small { color: inherit }
.total { font-weight: 600 }

.bar { align-self: center; height: 1.9rem; border-radius: 1rem; --shade: #4f86c6 }
.bar { background: color-mix(in srgb, var(--shade) 30%, var(--card)) }
.between_postings { --shade: #9a74b8 }
.from-before { border-start-start-radius: 0; border-end-start-radius: 0 }
.runs-on { border-start-end-radius: 0; border-end-end-radius: 0 }

.stop, .return {
  display: grid;
  place-self: center;
  place-items: center;
  width: 1.45rem;
  height: 1.45rem;
  border-radius: 50%;
  font-size: 0.8rem;
  font-style: normal;
  font-weight: 600;
}
.stop { width: auto; min-width: 1.45rem; padding-inline: 0.2rem; border-radius: 1rem }
.stop { background: var(--primary); color: var(--primary-foreground); cursor: default }
.return { background: var(--brass); color: var(--night) }

.legend { display: flex; flex-wrap: wrap; gap: 0.5rem 1.5rem; max-width: none; font-size: 0.9em }
.legend > span { display: flex; gap: 0.5rem; align-items: center }
.legend .bar { width: 2rem; height: 1rem }
