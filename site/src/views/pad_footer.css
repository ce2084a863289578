footer { display: flex; align-items: center; gap: 14px; }
progress { flex: 1; min-width: 0; }
footer button { flex: none; }
.lag, .last-call { text-align: right; font-variant-numeric: tabular-nums; }
.lag { min-width: 8em; }
.last-call { color: var(--red-pencil); font-weight: bold; white-space: nowrap; }

@media (max-width: 400px) {
  footer { justify-content: space-between; gap: 6px; }
  footer button { padding-inline: 8px; }

  /* Once the bar is full, "Hand it in" needs its room. */
  footer:has(.last-call) progress { display: none; }
}
