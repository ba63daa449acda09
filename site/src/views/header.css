.count {
  min-width: 1.2rem;
  padding: 0 0.3rem;
  border-radius: 1rem;
  background: var(--primary);
  color: var(--primary-foreground);
  font-size: 0.72rem;
  font-weight: 600;
  line-height: 1.2rem;
  text-align: center;
}

.row { --gap: 0.1rem; flex-wrap: nowrap; }

/* At the bottom of a phone's screen, a count sits on its icon's shoulder. */
@media (max-width: 48rem) {
  nav a { position: relative; }
  .count { position: absolute; inset: 0.1rem auto auto calc(50% + 0.4rem); min-width: 1rem; font-size: 0.65rem; line-height: 1rem; }
}

/* On a tablet, the screens' names need the room more than the page's name does. */
@media (48rem < width < 66rem) { .name { display: none; } }
@media (48rem < width < 56rem) { nav :global(svg) { display: none; } }
