del, small { color: var(--faint-ink); }
small { font-style: normal; }
