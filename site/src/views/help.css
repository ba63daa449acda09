ul { display: grid; gap: 0.35rem; margin: 0; padding-inline-start: 1.1rem; }
li { margin: 0; }
footer { align-items: center; }
footer span { flex: 1; }
