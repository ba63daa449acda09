.count {
  min-width: 1.2rem;
  padding: 0 0.3rem;
  border-radius: 1rem;
  background: var(--primary);
  color: var(--primary-foreground);
  font-size: 0.72rem;
  font-weight: 600;
  line-height: 1.2rem;
  text-align: center;
}

.row { --gap: 0.1rem; flex-wrap: nowrap; }
