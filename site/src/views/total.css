.total {
  display: flex;
  flex-wrap: wrap;
  align-items: end;
  gap: 0.75rem 3rem;
  padding-bottom: 1.1rem;
  border-bottom: 1px solid var(--border);
}

h1 {
  margin: 0 0 0.2rem;
  font-size: 1.1rem;
  font-style: italic;
  font-weight: 400;
  overflow-wrap: anywhere;
}

.equation {
  display: flex;
  flex-wrap: wrap;
  align-items: end;
  gap: 0.25rem 0;
  margin: 0;
}

.equation div, .fees { position: relative; display: flex; flex-direction: column-reverse; }
.equation dt, .fees dt { color: var(--muted-foreground); font-size: 0.8rem; font-weight: 400; margin: 0; }
.equation dd { margin: 0; font: 1.45rem/1.25 var(--font-heading); }
.equation .raised dd { color: var(--primary-text); font-size: 2.3rem; font-weight: 700; line-height: 1.05; }

.equals, .plus { padding-inline-start: 2.1rem; }
.equals::before { content: "="; }
.plus::before { content: "+"; }

.equals::before, .plus::before {
  position: absolute;
  inset: 0 auto auto 0;
  width: 2.1rem;
  color: var(--muted-foreground);
  font: 1.3rem/1.8rem var(--font-heading);
  text-align: center;
}

/* Fees stand apart from the sum, which they're no part of. */
.fees { gap: 0; margin: 0; margin-inline-start: -1.5rem; padding-inline-start: 1.5rem; border-inline-start: 1px solid var(--border); }
.fees dd { margin: 0; color: var(--muted-foreground); font: 1.1rem/1.25 var(--font-heading); }

.picture { flex: 1 1 26rem; min-width: 0; font-size: 0.8rem; color: var(--muted-foreground); }
.caption { display: flex; justify-content: space-between; gap: 1rem; margin: 0; }
.caption s { color: var(--destructive); }
.caption strong, .legend b { color: var(--foreground); font-weight: 600; white-space: nowrap; }

.bar {
  display: flex;
  height: 1.1rem;
  margin: 0.35rem 0 0.45rem;
  overflow: hidden;
  border-radius: 0.3rem;
  background: var(--accent);
}

.band { transition: width 0.5s ease; }
.legend { display: flex; flex-wrap: wrap; gap: 0.1rem 1.1rem; margin: 0; padding: 0; list-style: none; }
.legend li { margin: 0; }
.swatch { display: inline-block; width: 0.65rem; height: 0.65rem; margin-inline-end: 0.35rem; border-radius: 2px; }

.gifts { background: var(--gift); }
.matches { background: var(--match); }
.kept { background: var(--promise); }
.promised { background: var(--unpaid); }

@media (max-width: 40rem) {
  .equation .raised dd { font-size: 1.75rem; }
  .equation dd { font-size: 1.1rem; }
  .equals, .plus { padding-inline-start: 1.5rem; }
  .equals::before, .plus::before { width: 1.5rem; line-height: 1.4rem; }
}
