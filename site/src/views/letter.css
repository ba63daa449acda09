.letter { min-height: 14rem; padding: 1rem; background: var(--background); font: 1.05rem/1.5 var(--font-heading); }
footer { align-items: center; }
footer span { flex: 1; }
