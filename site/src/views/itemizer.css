hgroup, p { margin: 0; }
h2 { overflow-wrap: anywhere; }
hgroup p { margin-top: 0.25rem; color: var(--muted-foreground); font-size: 0.88rem; }

.preview { display: grid; gap: 0.5rem; }

dl { display: flex; flex-wrap: wrap; justify-content: space-between; gap: 0.4rem 1rem; margin: 0; padding-top: 0.5rem; border-top: 3px double var(--border); }
dl div { display: flex; flex-direction: column-reverse; }
dt { margin: 0; color: var(--muted-foreground); font-size: 0.8rem; font-weight: 400; }
dd { margin: 0; font: 1.15rem/1.25 var(--font-heading); }
.net dd { color: var(--primary-text); font-weight: 700; }
.off dd { color: var(--destructive); }
