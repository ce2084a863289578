section { outline: 0; }
.note { color: var(--faint-ink); }

/* A break in an easy scrap would look like the place to stop. */
section.slips :global(.easy) { overflow-wrap: normal; }

/* In a narrower window the rows are cards, and a wider one has room for the usual gaps. */
@media (768px < width < 1000px) { section { --cell-padding: 6px; } }
