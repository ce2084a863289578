.memo { font: 1.15rem / 1.4 var(--serif); }
.hint { color: var(--faint-ink); }
