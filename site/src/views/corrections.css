/* The letter's column is too narrow for the table, so it runs under the wages too. */
section { grid-column: 1 / -1; }

/* In a narrower window, the rows are cards. */
@media (width > 768px) { section { --cell-padding: 6px; } }
