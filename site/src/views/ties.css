form { max-width: none; }
form p { margin: 0; }
.sentence { display: flex; flex-wrap: wrap; align-items: end; gap: 0.75rem; }
.sentence > :global(label) { flex: 1 1 12rem; }

ul {
  display: grid;
  grid-template-columns: repeat(auto-fill, minmax(min(100%, 30rem), 1fr));
  gap: 0 2rem;
  margin: 0;
  padding: 0;
  list-style: none;
}

li { display: flex; align-items: center; gap: 0.75rem; margin: 0; padding: 0.7rem 0.25rem; border-bottom: 1px solid var(--border); }
li > :global(svg) { flex: none; color: var(--primary-text); }
li span { flex: 1; overflow-wrap: anywhere; }
b { font: 700 1.05rem var(--font-heading); }
