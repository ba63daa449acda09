.lists { display: grid; grid-template-columns: minmax(0, 1fr); gap: 2rem; }

/* With room for only two columns, the lists to write to share the first. */
@media (53rem <= width < 80rem) {
  .lists { grid-template: auto 1fr / repeat(2, minmax(0, 1fr)); }
  #on-hold { grid-area: 1 / 2 / span 2; }
}

@media (width >= 80rem) {
  .lists { grid-template-columns: repeat(3, minmax(0, 1fr)); }
}

.figure { flex: none; text-align: end; }
.figure b { font: 700 1.1rem/1.3 var(--font-heading); }
#to-remind .figure b { color: var(--destructive); }
#coming-due .figure b { color: var(--promise); }
#on-hold .sheet { border-style: dashed; border-color: var(--input); background: none; }
.hold { max-width: 100%; height: auto; min-height: 1.75rem; text-align: start; white-space: normal; }
