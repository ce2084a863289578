/* The letter's column is too narrow for the table, so it runs under the wages too. */
section { --row-background: var(--paper); grid-column: 1 / -1; }

/* In a narrower window, the rows are cards. */
@media (width > 768px) {
  section :global(tr > :not(:first-child)) { padding-inline-start: 6px; }
  section :global(tr > :not(:last-child)) { padding-inline-end: 6px; }
}
