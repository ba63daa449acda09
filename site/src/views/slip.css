.slip {
  --line: light-dark(#b9cfc0, #3c5348);
  --wave: light-dark(#1d6b500f, #ffffff08);

  display: grid;
  gap: 0.6rem;
  padding: 1.1rem 1.35rem;
  border: 1px solid var(--line);
  border-radius: 4px;
  outline: 3px double var(--line);
  outline-offset: -8px;
  background:
    repeating-radial-gradient(circle at 0 140%, var(--wave) 0 1px, transparent 1px 7px),
    repeating-radial-gradient(circle at 100% -40%, var(--wave) 0 1px, transparent 1px 7px),
    light-dark(#f3f8ef, #1c2823);
  box-shadow: 0 6px 14px -8px #0005;
  scroll-margin-top: 9rem;
  animation: arrive 0.25s ease-out;
}

header, .middle { display: flex; justify-content: space-between; gap: 0.5rem 1rem; }
.middle { flex-wrap: wrap; align-items: center; }
h2 { margin: 0; font: 700 1.45rem/1.2 var(--font-heading); overflow-wrap: anywhere; }
.corner { display: flex; align-items: center; align-self: start; gap: 0.25rem; margin-inline-end: -0.5rem; }
time { font-size: 0.85rem; white-space: nowrap; }
small { color: var(--muted-foreground); font-size: 0.66rem; letter-spacing: 0.09em; text-transform: uppercase; }

.amount {
  padding: 0.1rem 0.7rem;
  border: 1px solid var(--line);
  background: var(--card);
  font: 700 1.75rem/1.35 var(--font-heading);
}

.memo { display: flex; align-items: baseline; gap: 0.6rem; margin: 0; }

.memo span {
  flex: 1;
  min-height: 1.6rem;
  border-bottom: 1px solid var(--line);
  font: italic 1.05rem/1.5 var(--font-heading);
  overflow-wrap: anywhere;
}

.cells { display: flex; flex-wrap: wrap; align-items: end; gap: 0.3rem 1.25rem; margin: 0; overflow-wrap: anywhere; }
.cells dt { color: var(--muted-foreground); font-size: 0.72rem; font-weight: normal; }
.cells dd { margin: 0; font-size: 0.9rem; }

.stub {
  display: flex;
  gap: 0.45rem;
  margin: 0.15rem 0 0;
  color: var(--muted-foreground);
  font-size: 0.82rem;
  overflow-wrap: anywhere;
}

.stub :global(svg) { flex: none; margin-top: 0.15em; }

.stamp {
  padding: 0.2rem 0.65rem;
  border: 4px double;
  border-radius: 6px;
  color: var(--stamp-color);
  font-size: 1rem;
  font-weight: 800;
  letter-spacing: 0.08em;
  text-transform: uppercase;
  white-space: nowrap;
  rotate: -7deg;
  animation: stamp 0.22s ease-in;
}

@keyframes arrive { from { opacity: 0; translate: -1rem 0; } }
@keyframes stamp { from { opacity: 0; scale: 1.7; } }
@media (prefers-reduced-motion: reduce) { .slip, .stamp { animation: none; } }
