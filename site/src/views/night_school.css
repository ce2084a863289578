.school { outline: 0; }
.school > header { display: flex; align-items: center; justify-content: space-between; gap: 10px; }
.school > header h2 { margin: 0; color: var(--brass); font: bold 1.35rem / 1.25 var(--serif); }
.school > header button:focus-visible { outline: 2px solid var(--brass); outline-offset: 2px; }
.note { color: var(--faint-ink); }
