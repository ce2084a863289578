.total { display: flex; justify-content: space-between; font-size: 1.2rem; font-weight: bold; }
.record, .caution { color: var(--faint-ink); }
.caution { text-align: center; }

/* The table would scroll sideways. So its gaps close up, and after that its cells wrap. */
section :global(td) { white-space: normal; }
@media (max-width: 400px) { section { --cell-padding: 4px; } }

/* The tabs are those of a card index. */
.copies :global([role=tablist]) { gap: 4px; margin: 0; padding: 0 10px; border: 0; box-shadow: none; }
.copies :global([role=tabpanel]) { margin: 0; padding: 0; }
.copies :global([role=tab]) {
  flex: 1;
  justify-content: center;
  margin: 0;
  border: 0;
  border-radius: 8px 8px 0 0;
  background: #cdbf98;
  color: var(--ink);
  box-shadow: none;
}
.copies :global([role=tab][aria-selected=true]) { background: var(--bubble); font-weight: bold; }
