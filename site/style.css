@import "stet/look";

@palette { color: #1d6b50; gray: warm }

:root {
  --font-heading: "Iowan Old Style", "Palatino Linotype", Palatino, Georgia, "Liberation Serif", serif;
  --background: light-dark(#faf7f0, #141311);

  /* Each kind of money keeps its color wherever it's shown. */
  --gift: light-dark(#1f7a57, #5fcb9b);
  --match: light-dark(#7546a8, #c2a0ee);
  --promise: light-dark(#265a96, #84b4f0);
  --arriving: light-dark(#e5a50f, #f2c14e);
  --unpaid: color-mix(in srgb, var(--promise) 33%, var(--card));
}

.shell > header { padding-inline: max(clamp(1rem, 2.5vw, 2rem), 50% - 41rem); }
.brand { font-family: var(--font-heading); white-space: nowrap; }

main {
  display: grid;
  grid-template-columns: minmax(0, 1fr);
  align-content: start;
  gap: 1.25rem;
  width: 100%;
  max-width: 86rem;
  margin-inline: auto;
  padding: 1.1rem clamp(1rem, 2.5vw, 2rem) 5rem;
}

[data-stamp="new_gift"] { --stamp-color: var(--gift); }
[data-stamp="old_promise"] { --stamp-color: var(--promise); }
[data-stamp="employer_match"] { --stamp-color: var(--match); }
[data-stamp="split"] { --stamp-color: var(--warning); }

.eyebrow {
  margin: 0;
  color: var(--muted-foreground);
  font: 600 0.72rem/1.4 var(--font-sans);
  letter-spacing: 0.08em;
  text-transform: uppercase;
}

/* A screen, or part of one, with a heading and its buttons. */
.screen { display: grid; grid-template-columns: minmax(0, 1fr); align-content: start; gap: 0.75rem; outline: none; }
.screen > header { display: flex; flex-wrap: wrap; align-items: center; gap: 0.5rem; }
.screen hgroup { flex: 1 1 16rem; margin: 0; }
.screen hgroup h2 { margin: 0; font: 700 1.45rem/1.25 var(--font-heading); }
.screen hgroup p { margin: 0; color: var(--muted-foreground); font-size: 0.88rem; }

/* A card about one promise or one person. */
.sheet {
  display: grid;
  grid-template-columns: minmax(0, 1fr);
  gap: 0.6rem;
  padding: 0.85rem 1rem;
  border: 1px solid var(--border);
  border-radius: var(--radius);
  background: var(--card);
}

.sheet > header { display: flex; align-items: start; justify-content: space-between; gap: 0.75rem; }
.sheet > header h3 { margin: 0; font: 700 1.1rem/1.3 var(--font-heading); overflow-wrap: anywhere; }
.sheet > header p { margin: 0; color: var(--muted-foreground); font-size: 0.85rem; }
.sheet > footer { display: flex; flex-wrap: wrap; align-items: center; gap: 0.5rem; min-height: 1.75rem; }

.nothing {
  margin: 0;
  padding: 2rem 1rem;
  border: 1px dashed var(--input);
  border-radius: var(--radius);
  color: var(--muted-foreground);
  text-align: center;
}

dialog h2 { margin: 0; font: 700 1.45rem/1.25 var(--font-heading); }
.pair { display: grid; grid-template-columns: 1fr 1fr; gap: 1rem; }
.pair input, .pair select { width: 100%; min-width: 0; }

.badge[data-stamp] { background: color-mix(in srgb, var(--stamp-color, var(--input)) 12%, var(--card)); color: var(--stamp-color); }
.name-field input { width: 100%; }
