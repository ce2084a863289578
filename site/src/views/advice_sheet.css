section { outline: 0; }
h3 { margin: 0 0 4px; color: var(--faint-ink); font: inherit; letter-spacing: 0; }

ul { display: flex; flex-wrap: wrap; gap: 6px; margin: 0; padding: 0; list-style: none; }
li { margin: 0; padding: 2px 10px; border-radius: var(--radius); background: var(--muted); overflow-wrap: anywhere; }

.advised { font-size: 1.1rem; font-weight: bold; }
