section { --row-background: var(--paper); outline: 0; }
.note { color: var(--faint-ink); }
.handwriting { font-size: 1.1rem; }
.handwriting, .typewritten { overflow-wrap: anywhere; white-space: normal; }
