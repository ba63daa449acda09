.people { display: grid; grid-template-columns: repeat(auto-fill, minmax(min(100%, 21rem), 1fr)); gap: 0.75rem; }
.people:empty { display: none; }
.sheet { grid-template-rows: auto 1fr auto; }
.sheet > header { align-items: center; justify-content: start; }
ul { display: grid; align-content: start; gap: 0.4rem; margin: 0; padding: 0; font-size: 0.9rem; list-style: none; }
li { display: grid; margin: 0; }
small { color: var(--muted-foreground); }
