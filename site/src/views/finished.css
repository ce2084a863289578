.pad { background: var(--pad-yellow); }
.pad header { display: flex; align-items: center; justify-content: space-between; gap: 10px; }
.pad p { font-size: 1.25rem; line-height: 1.6; word-spacing: 0.25em; overflow-wrap: anywhere; }
.current { border-radius: 4px; background: #fbd668; box-shadow: 0 0 0 3px #fbd668; }
.remark { overflow-wrap: anywhere; }
.total { padding-top: 4px; border-top: 1px solid var(--ink); font-size: 1.1rem; font-weight: bold; }
