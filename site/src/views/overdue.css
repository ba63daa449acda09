.figure { flex: none; text-align: end; }
.figure b { font: 700 1.1rem/1.3 var(--font-heading); }
#to-remind .figure b { color: var(--destructive); }
#on-hold .sheet { border-style: dashed; border-color: var(--input); background: none; }
.hold { max-width: 100%; height: auto; min-height: 1.75rem; text-align: start; white-space: normal; }
