.timeline { display: flex; gap: 3px; margin: 0; padding: 0; list-style: none; }
.timeline.crowded { gap: 0; }
li { flex: 1 1 0; min-width: 0; margin: 0; }
small { display: block; overflow: hidden; color: var(--muted-foreground); font-size: 0.72rem; white-space: nowrap; }

.cell {
  display: flex;
  height: 0.85rem;
  overflow: hidden;
  border-radius: 3px;
  background: var(--unpaid);
}

.crowded .cell { border-radius: 0; }
.paid { background: var(--promise); }
.arriving { background: var(--arriving); transition: width 0.3s ease; }

.late .cell { background: color-mix(in srgb, var(--destructive) 35%, var(--card)); }
.late small { color: var(--destructive); }
.canceled .cell { background: var(--accent); }
.canceled small { text-decoration: line-through; }
