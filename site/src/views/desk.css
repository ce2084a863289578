.memo { font: 1.15rem / 1.4 var(--serif); }
.hint { color: var(--faint-ink); }
.filed { display: flex; flex-wrap: wrap; align-items: center; gap: 6px; }
