.drill { width: 100%; max-width: 560px; margin: 0 auto; background: var(--pad-yellow); outline: 0; }
.call { font-size: 1.4em; }
form { max-width: none; }
input { font-size: 1.5rem; }

/* It keeps room for an answer, so that the button below stays still. */
.outcome { display: grid; gap: 4px; align-content: start; min-height: 3.6em; font-size: 1.1rem; overflow-wrap: anywhere; }
.done { color: #2c6b37; }
.again { color: var(--red-pencil); }
.suggestion, .easy { font-weight: bold; }

footer { display: flex; align-items: center; justify-content: space-between; gap: 10px; }
.count { color: var(--faint-ink); }
