textarea { height: 7rem; field-sizing: fixed; font: 0.8rem/1.5 ui-monospace, monospace; white-space: pre; }
p { margin: 0; }
ul { margin: 0; padding: 0; list-style: none; }
li { margin: 0; }
.preview li { display: grid; grid-template-columns: minmax(0, 1fr) auto 6rem; gap: 1rem; padding: 0.15rem 0; }
.preview b { text-align: end; }
.sum { border-top: 1px solid var(--border); }
.problems { max-height: 7rem; overflow: auto; }
