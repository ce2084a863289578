ol { display: grid; gap: 0.7rem; margin: 0; padding-left: 1.3rem; }
li::marker { color: var(--red-pencil); font: italic bold 1.1rem var(--serif); }
fieldset { display: grid; gap: 6px; margin: 0; padding: 0; border: 0; }

.pace {
  display: flex;
  flex-wrap: wrap;
  align-items: center;
  gap: 0 10px;
  padding: 9px 12px;
  border: 1px solid var(--rule);
  border-radius: var(--radius);
  cursor: pointer;
}
.pace:has(:checked) { border-color: var(--red-pencil); background: var(--bubble); }
.speed, .best { color: var(--faint-ink); font-size: 0.85rem; }
.speed { margin-left: auto; }
.best { width: 100%; text-align: right; }
