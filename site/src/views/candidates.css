.candidates { display: grid; grid-template-columns: minmax(0, 1fr); align-content: start; gap: 0.65rem; }

.option {
  display: grid;
  gap: 0.6rem;
  padding: 0.85rem 1rem;
  border: 1px solid var(--border);
  border-radius: var(--radius);
  background: var(--card);
}

header { display: flex; align-items: start; justify-content: space-between; gap: 0.75rem; }
h3 { margin: 0; font: 700 1.1rem/1.3 var(--font-heading); overflow-wrap: anywhere; }
header p { margin: 0; color: var(--muted-foreground); font-size: 0.85rem; }

.clues { display: grid; gap: 0.15rem; margin: 0; padding: 0; font-size: 0.85rem; list-style: none; }
.clues li { display: flex; gap: 0.5rem; margin: 0; }
.clues :global(svg) { flex: none; margin-top: 0.2em; color: var(--muted-foreground); }

.nothing {
  margin: 0;
  padding: 2rem 1rem;
  border: 1px dashed var(--input);
  border-radius: var(--radius);
  color: var(--muted-foreground);
  text-align: center;
}

.option.linked { border-color: var(--promise); box-shadow: 0 0 0 1px var(--promise); }
.option.match { --promise: var(--match); }
footer { display: flex; align-items: center; gap: 0.5rem; min-height: 1.75rem; }
.mark { display: flex; align-items: center; gap: 0.5rem; color: var(--promise); font-size: 0.85rem; font-weight: 600; }
.caution { margin: 0; padding: 0.35rem 0.6rem; border-radius: 4px; background: var(--warning-soft); color: var(--warning); font-size: 0.82rem; }
