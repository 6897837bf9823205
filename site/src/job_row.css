.job { flex-wrap: nowrap; align-items: center; gap: 0.85rem }
.what { display: grid; flex: 1; gap: 0.2rem; min-width: 0 }
.what > * { margin: 0 }
.title { display: flex; flex-wrap: wrap; gap: 0.2rem 0.6rem; align-items: center }

/* It's big enough to press with a thumb, in work gloves. */
.mark {
  display: grid;
  flex: none;
  place-items: center;
  width: 2.75rem;
  height: 2.75rem;
  padding: 0;
  border: 2px solid var(--input);
  border-radius: 50%;
  color: var(--input);
}
button.mark:hover { border-color: var(--good); color: var(--good) }
.done .mark { border: 0; background: var(--good); color: white }
.done .mark.problem { background: var(--bad) }

.idle { display: flex; flex-wrap: wrap; gap: 0.15rem 0.5rem; align-items: center }
.track { display: flex; flex: none; width: 3.5rem; height: 5px; overflow: hidden; border-radius: 3px; background: var(--border) }
.track > span { background: var(--primary-text) }
.track.over > span { background: var(--bad) }
