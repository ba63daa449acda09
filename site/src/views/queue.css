.queue { display: grid; grid-template-columns: 16.5rem minmax(0, 1fr); align-items: start; gap: 1.5rem; }

.tray { display: grid; grid-template-columns: minmax(0, 1fr); gap: 0.15rem; }
.tray p { margin: 0 0 0.4rem; font-size: 0.85rem; }
ul { max-height: 62vh; margin: 0; padding: 0; overflow: auto; list-style: none; }
li { margin: 0; padding-bottom: 2px; }

li button {
  display: grid;
  grid-template-columns: minmax(0, 1fr) auto;
  gap: 0 0.5rem;
  width: 100%;
  padding: 0.45rem 0.65rem;
  border: 1px solid transparent;
  border-radius: var(--radius);
  outline-offset: -2px;
  text-align: start;
}

li button:hover { background: var(--secondary); }
li button[aria-current] { border-color: var(--primary-text); background: var(--card); }
li button > :nth-child(even) { text-align: end; }
.via { grid-column: 1 / -1; }
.payer, .via { overflow: hidden; text-overflow: ellipsis; white-space: nowrap; }
small { color: var(--muted-foreground); }
.guess { color: var(--stamp-color); }

.desk {
  display: grid;
  grid-template: "slip options" auto "verdict options" 1fr / minmax(0, 1fr) minmax(0, 1fr);
  align-items: start;
  gap: 1rem 1.5rem;
}

.paper { display: grid; grid-area: slip; grid-template-columns: minmax(0, 1fr); gap: 0.75rem; }
.paper p { margin: 0; }
.desk > :global(.candidates) { grid-area: options; }
.desk > :global(.verdict) { grid-area: verdict; }

.tray .row { --gap: 0.4rem; margin-top: 0.4rem; }

.all-clear { display: grid; justify-items: center; gap: 0.75rem; padding: 4rem 1rem; outline: none; text-align: center; }
.all-clear h2 { margin: 0; font: 700 1.9rem/1.2 var(--font-heading); }
.all-clear p { margin: 0 0 0.75rem; color: var(--muted-foreground); font-size: 1.05rem; }
.all-clear .row { justify-content: center; }

.seal {
  display: grid;
  place-items: center;
  width: 5.5rem;
  height: 5.5rem;
  border: 5px double;
  border-radius: 50%;
  color: var(--gift);
  rotate: -8deg;
}

.seal :global(svg) { width: 2.6rem; height: 2.6rem; }

/* Without room for three columns, the queue lies along the top. */
@media (max-width: 68rem) {
  .queue { grid-template-columns: minmax(0, 1fr); gap: 0.75rem; }
  ul { display: flex; gap: 0.25rem; }
  li { flex: 0 0 14rem; }
}

@media (max-width: 46rem) {
  .desk { grid-template: "slip" "options" "verdict" / minmax(0, 1fr); }
}
