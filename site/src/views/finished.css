.pad { background: #f7f1c9; }
.pad header { display: flex; align-items: center; justify-content: space-between; gap: 10px; }
.pad p { font-size: 1.25rem; line-height: 1.6; word-spacing: 0.25em; overflow-wrap: anywhere; }
.current { border-radius: 4px; background: #fbd668; box-shadow: 0 0 0 3px #fbd668; }
.remark { overflow-wrap: anywhere; }

dl { display: grid; gap: 4px; margin: 0; font-variant-numeric: tabular-nums; }
dl div { display: flex; justify-content: space-between; gap: 12px; }
dt, dd { margin: 0; color: inherit; font: inherit; }
.total { padding-top: 4px; border-top: 1px solid var(--ink); font-size: 1.1rem; font-weight: bold; }
