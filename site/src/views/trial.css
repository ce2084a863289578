input { font-size: 1.25rem; }
output {
  display: block;
  min-height: 2.2rem;
  border-bottom: 1px solid var(--rule);
  font: bold 1.2rem / 1.5 var(--typewriter);
  overflow-wrap: anywhere;
}
.caption { font-weight: 500; }
.reason { min-height: 3em; color: var(--faint-ink); overflow-wrap: anywhere; }
