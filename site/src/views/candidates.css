.candidates { display: grid; grid-template-columns: minmax(0, 1fr); align-content: start; gap: 0.65rem; }

.clues { display: grid; gap: 0.15rem; margin: 0; padding: 0; font-size: 0.85rem; list-style: none; }
.clues li { display: flex; gap: 0.5rem; margin: 0; }
.clues :global(svg) { flex: none; margin-top: 0.2em; color: var(--muted-foreground); }


.option.linked { border-color: var(--promise); box-shadow: 0 0 0 1px var(--promise); }
.option.match { --promise: var(--match); --arriving: var(--match); }
.mark { display: flex; align-items: center; gap: 0.5rem; color: var(--promise); font-size: 0.85rem; font-weight: 600; }
.caution { margin: 0; padding: 0.35rem 0.6rem; border-radius: 4px; background: var(--warning-soft); color: var(--warning); font-size: 0.82rem; }
.mark::before { content: ""; width: 0.65rem; height: 0.65rem; margin-inline: 0.2rem; border-radius: 2px; background: var(--arriving); }
