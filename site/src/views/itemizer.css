hgroup, p { margin: 0; }
h2 { overflow-wrap: anywhere; }
hgroup p { margin-top: 0.25rem; color: var(--muted-foreground); font-size: 0.88rem; }

.preview { display: grid; gap: 0.5rem; }

.items { max-height: 9.5rem; margin: 0; padding: 0; overflow: auto; list-style: none; }
.items li { display: grid; grid-template-columns: minmax(0, 1fr) auto minmax(4rem, auto); align-items: baseline; gap: 0.75rem; margin: 0; padding: 0.1rem 0; }
.items span { overflow-wrap: anywhere; }
.items small { color: var(--muted-foreground); }
.items b { text-align: end; }

dl { display: flex; flex-wrap: wrap; justify-content: space-between; gap: 0.4rem 1rem; margin: 0; padding-top: 0.5rem; border-top: 3px double var(--border); }
dl div { display: flex; flex-direction: column-reverse; }
dt { margin: 0; color: var(--muted-foreground); font-size: 0.8rem; font-weight: 400; }
dd { margin: 0; font: 1.15rem/1.25 var(--font-heading); }
.net dd { color: var(--primary-text); font-weight: 700; }
