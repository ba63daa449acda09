section, .cards { display: grid; grid-template-columns: minmax(0, 1fr); gap: 0.5rem; }
section { margin-block: 0.5rem 0.75rem; }
section > button { justify-self: start; }
.cards { grid-template-columns: repeat(auto-fit, minmax(min(100%, 22rem), 1fr)); gap: 0.75rem; }
.sheet { grid-template-rows: auto 1fr auto; }
.sheet > header p { overflow-wrap: anywhere; }
.sheet > footer { justify-content: space-between; }
.figure { flex: none; text-align: end; }
.figure b { font: 700 1.1rem/1.3 var(--font-heading); }

.items { max-height: 12.5rem; margin: 0; padding: 0; overflow: auto; font-size: 0.9rem; list-style: none; }

.items li {
  display: grid;
  grid-template-columns: minmax(0, 1fr) auto minmax(3.5rem, auto);
  align-items: baseline;
  gap: 0.75rem;
  margin: 0;
  padding: 0.15rem 0;
  border-top: 1px solid var(--border);
}

.items span { overflow-wrap: anywhere; }
.items small { display: inline-block; color: var(--muted-foreground); }
.items .waiting { color: var(--warning); }
.items b { text-align: end; }
