p { margin: 0; }

.welcome {
  margin: -0.4rem 0 -0.5rem;
  padding: 0.35rem 0.75rem;
  border-radius: var(--radius);
  background: var(--selected);
  font-size: 0.88rem;
}
