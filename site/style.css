@import "stet/look";

@palette { color: #1d6b50; gray: warm }

:root {
  --font-heading: "Iowan Old Style", "Palatino Linotype", Palatino, Georgia, "Liberation Serif", serif;
  --paper: light-dark(#faf7f0, #191816);

  /* Each kind of money keeps its color wherever it's shown. */
  --gift: light-dark(#1f7a57, #5fcb9b);
  --match: light-dark(#7546a8, #c2a0ee);
  --promise: light-dark(#265a96, #84b4f0);
  --arriving: light-dark(#e5a50f, #f2c14e);
  --unpaid: color-mix(in srgb, var(--promise) 28%, var(--card));
}

body { background: var(--paper); }
.brand { font-family: var(--font-heading); white-space: nowrap; }

main {
  display: grid;
  grid-template-columns: minmax(0, 1fr);
  align-content: start;
  gap: 1.25rem;
  width: 100%;
  max-width: 86rem;
  margin-inline: auto;
  padding: 1.1rem clamp(1rem, 2.5vw, 2rem) 5rem;
}

[data-stamp="new_gift"] { --stamp-color: var(--gift); }
[data-stamp="old_promise"] { --stamp-color: var(--promise); }
[data-stamp="employer_match"] { --stamp-color: var(--match); }
[data-stamp="split"] { --stamp-color: var(--warning); }

.eyebrow {
  margin: 0;
  color: var(--muted-foreground);
  font: 600 0.72rem/1.4 var(--font-sans);
  letter-spacing: 0.08em;
  text-transform: uppercase;
}
