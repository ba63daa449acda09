.verdict {
  display: grid;
  grid-template-columns: minmax(0, 1fr);
  gap: 0.7rem;
  max-width: none;
  padding: 0.9rem 1rem 1rem;
  border: 1px solid var(--border);
  border-radius: var(--radius);
  background: var(--card);
}

p { margin: 0; font-size: 0.88rem; }
.advice { display: flex; align-items: baseline; gap: 0.6rem; }
.advice .badge { flex: none; }

.parts { margin: 0; padding: 0; border-top: 1px solid var(--border); list-style: none; }

.parts li {
  display: grid;
  grid-template-columns: 0.65rem minmax(0, 1fr) 6.5rem 1.75rem;
  align-items: center;
  gap: 0.5rem;
  min-height: 2.6rem;
  margin: 0;
  border-bottom: 1px solid var(--border);
}

.title { padding-block: 0.3rem; overflow-wrap: anywhere; }
.parts input { width: 100%; min-width: 0; text-align: end; }
.parts b { padding-inline-end: 0.7rem; text-align: end; }
.dot { height: 0.65rem; border-radius: 2px; background: var(--arriving); }
.match .dot { background: var(--match); }
.rest .dot { background: var(--gift); }
.zero, .zero b { color: var(--muted-foreground); font-weight: 400; }

#effect { font-weight: 600; }
footer { display: flex; flex-wrap: wrap; gap: 0.5rem; margin: 0; padding: 0; border: 0; }
footer .primary { flex: 1; }
