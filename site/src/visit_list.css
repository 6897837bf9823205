ol {
  display: grid;
  grid-template-columns: repeat(auto-fill, minmax(7rem, 1fr));
  gap: 0.5rem;
  padding: 0;
  list-style: none;
}
li {
  display: grid;
  place-items: center;
  margin: 0;
  padding: 0.5rem;
  border: 1px solid var(--border);
  border-radius: var(--radius);
  font-weight: 600;
  text-align: center;
}
.today { border-color: var(--primary); background: var(--primary); color: var(--primary-foreground) }
