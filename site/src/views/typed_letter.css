.letter { min-height: 520px; padding: 26px clamp(16px, 4vw, 44px) 18px; background: var(--bubble); }

header { padding-bottom: 10px; border-bottom: 3px double var(--blotter); color: var(--blotter); text-align: center; }
.firm { font: bold 1.6rem / 1.2 var(--serif); letter-spacing: 0.14em; text-transform: uppercase; }
.motto { font: italic 0.9rem var(--serif); }

.body {
  display: grid;
  grid-template-columns: minmax(0, 1fr);
  gap: 0.9em;
  padding-top: 0.8em;
  font: clamp(1rem, 2.4vw, 1.15rem) / 1.9 var(--typewriter);
  overflow-wrap: anywhere;
}
.marked .body { gap: 0.6em; }
.striking { border-right: 0.55em solid var(--rule); }

/* The typed word comes first, so that it sets the baseline and is read first. The notes go above and
   below it, and widen it when they have to, so they never overlap a neighbor's. */
.mark {
  display: inline-grid;
  grid-template-rows: auto auto auto;
  justify-items: center;
  align-items: center;
  margin: 0.15em 0;
  line-height: 1.25;
  vertical-align: middle;
}
.mark .said { grid-row: 1; }
.mark .typed { grid-row: 2; }
.mark .shortest { grid-row: 3; }

.misread .typed { padding: 0 0.15em; border-radius: 4px; background: #fde3d8; font-weight: bold; }
.missed { grid-template-rows: 1.2rem 0.9rem; vertical-align: 0.75rem; }
.missed::after { content: "⌃" / "(missed)"; color: var(--red-pencil); line-height: 1; }
.extra { text-decoration: line-through 2px var(--red-pencil); }

.said, .shortest { font: italic 1rem / 1.2rem var(--serif); text-decoration: none; }
.said { color: var(--red-pencil); }
.shortest { color: var(--blue-pen); }
.shortest::before { content: "✎ " / "try"; font-style: normal; }
.legend { display: flex; flex-wrap: wrap; gap: 2px 18px; margin-right: auto; }
.legend span { font-size: 0.9rem; }

.signature { display: flex; align-items: center; justify-content: space-between; gap: 12px; min-height: 56px; }
.signature p:first-child { font: italic 1.6rem var(--serif); rotate: -3deg; }

.stamp {
  padding: 2px 14px;
  border: 4px double;
  border-radius: 8px;
  color: var(--red-pencil);
  font: bold clamp(1rem, 3.5vw, 1.5rem) var(--font-sans);
  letter-spacing: 0.1em;
  text-transform: uppercase;
  rotate: -7deg;
}
.stamp.framed, .stamp.signed { color: #2c6e43; }
.stamp.sent_anyway { color: #8a5a10; }

footer {
  display: flex;
  flex-wrap: wrap;
  align-items: center;
  justify-content: flex-end;
  gap: 8px 14px;
  margin-top: auto;
  padding-top: 12px;
  border-top: 1px solid var(--rule);
}

@media (prefers-reduced-motion: no-preference) {
  .stamp { animation: thump 0.25s ease-in; }
}

@keyframes thump { from { scale: 1.5; opacity: 0; } }
