ol {
  display: grid;
  grid-template-columns: repeat(auto-fill, minmax(7rem, 1fr));
  gap: 0.5rem 1rem;
  padding: 0;
  list-style: none;
}
li { margin: 0; padding: 0.2rem 0 0.2rem 0.6rem; border-left: 3px solid var(--border); font-weight: 600 }
.today { border-color: var(--primary); color: var(--primary-text) }
