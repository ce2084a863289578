section { border-left: 10px solid #8e2f5c; outline: 0; }
header { display: flex; align-items: baseline; justify-content: space-between; gap: 10px; }
.count { white-space: nowrap; }
.count, .note { color: var(--faint-ink); }
.problem { color: var(--red-pencil); overflow-wrap: anywhere; }

ul { margin: 0; padding: 0; list-style: none; }

li {
  position: relative;
  padding: 4px 34px 4px 0;
  border-bottom: 1px solid var(--rule);
  font-size: 1.1rem;
  overflow-wrap: anywhere;
}
li .note { display: inline-block; font-size: 0.85rem; }
li button { position: absolute; top: 50%; right: 0; translate: 0 -50%; }
li:has(.pin) { padding-left: 38px; }
li .pin { right: auto; left: 0; }
li .pin[aria-pressed=true] { background: #8e2f5c; color: var(--paper); }

form { display: grid; grid-template-columns: minmax(0, 2fr) minmax(0, 3fr) auto; align-items: start; gap: 8px; margin-top: auto; }
form > button { margin-top: 1.8rem; }
form > label { gap: 0; line-height: 1.8rem; }
form :global(input) { width: 100%; min-width: 0; }
