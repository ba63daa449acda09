.queue { display: grid; grid-template-columns: 16.5rem minmax(0, 1fr); align-items: start; gap: 1.5rem; }

.tray { display: grid; grid-template-columns: minmax(0, 1fr); gap: 0.15rem; }
.tray p { margin: 0 0 0.4rem; font-size: 0.85rem; }
ul { max-height: 62vh; margin: 0; padding: 0; overflow: auto; list-style: none; }
li { margin: 0; padding-bottom: 2px; }

li button {
  display: grid;
  grid-template-columns: minmax(0, 1fr) auto;
  gap: 0 0.5rem;
  width: 100%;
  padding: 0.45rem 0.65rem;
  border: 1px solid transparent;
  border-radius: var(--radius);
  outline-offset: -2px;
  text-align: start;
}

li button:hover { background: var(--secondary); }
li button[aria-current] { border-color: var(--primary-text); background: var(--card); }
li button > :nth-child(even) { text-align: end; }
.payer { overflow: hidden; text-overflow: ellipsis; white-space: nowrap; }
small { color: var(--muted-foreground); }
.guess { color: var(--stamp-color); }

.desk {
  display: grid;
  grid-template: "slip options" auto "verdict options" 1fr / minmax(0, 1fr) minmax(0, 1fr);
  align-items: start;
  gap: 1rem 1.5rem;
}

.desk > :global(.slip) { grid-area: slip; }
.desk > :global(.candidates) { grid-area: options; }
.desk > :global(.verdict) { grid-area: verdict; }

/* Without room for three columns, the queue lies along the top. */
@media (max-width: 68rem) {
  .queue { grid-template-columns: minmax(0, 1fr); gap: 0.75rem; }
  ul { display: flex; gap: 0.25rem; }
  li { flex: 0 0 14rem; }
}

@media (max-width: 46rem) {
  .desk { grid-template: "slip" "options" "verdict" / minmax(0, 1fr); }
}
