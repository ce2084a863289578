/* It keeps room for the lines that he usually needs, so that the pad stays still. If a wide font
   needs more, it grows. */
.speech { min-height: calc(var(--lines, 2) * 1.45em); font-size: 1.25em; line-height: 1.45; }
.aside { color: var(--faint-ink); font-style: italic; }

/* Only its words give a line any height, so it closes up when the last of them has gone. */
.speech p:has(.word) { line-height: 0; }
.word {
  display: inline-block;
  margin: 0 -0.12em;
  padding: 0 0.12em;
  border-radius: 6px;
  line-height: 1.45;
  vertical-align: top;
}
.word.taken { color: #a8a08d; }
.word.next { background: #fbe29a; }
.word.fading { animation: fade 2.5s ease-in forwards; }
.word.gone { visibility: hidden; line-height: 0; }

@keyframes fade { to { opacity: 0.15; } }

.pad { position: relative; padding-top: 26px; background: #f7f1c9; }

/* The wire binding. */
.pad::before {
  content: "";
  position: absolute;
  inset: -7px 18px auto;
  height: 22px;
  background:
    linear-gradient(90deg, transparent 10px, #b9bcb8 10px 14px, transparent 14px) 0 0 / 24px 17px round no-repeat,
    radial-gradient(circle at 50% 16px, var(--blotter) 4px, transparent 4.5px) 0 0 / 24px 22px round no-repeat;
}

.page { position: relative; }

textarea {
  --line: 2.25rem;
  display: block;
  width: 100%;
  height: calc(var(--line) * 4);
  padding: 0 8px 0 44px;
  border: 0;
  border-radius: 0;
  outline: 0;
  background:
    linear-gradient(90deg, transparent 30px, #e0968a 30px 32px, transparent 32px),
    linear-gradient(transparent calc(100% - 1px), #a9c2c4 0) 0 0 / 100% var(--line) local;
  box-shadow: none;
  font-size: 1.5rem;
  line-height: var(--line);
  word-spacing: 0.25em;
  resize: none;
  field-sizing: fixed;
}

.resume { position: absolute; top: 50%; left: 50%; padding: 0.7rem 1.6rem; font-size: 1.1rem; translate: -50% -50%; }
.shield { position: fixed; width: 80px; height: 80px; translate: -50% -50%; touch-action: manipulation; }
footer { display: flex; align-items: center; gap: 14px; }
progress { flex: 1; min-width: 0; }
footer button { flex: none; }
.lag, .last-call { text-align: right; font-variant-numeric: tabular-nums; }
.lag { min-width: 8em; }
.last-call { color: var(--red-pencil); font-weight: bold; white-space: nowrap; }

@media (max-width: 1099px) { .speech { --lines: 3; } }

@media (max-width: 400px) {
  .speech { --lines: 4; }
  footer { justify-content: space-between; gap: 6px; }
  footer button { padding-inline: 8px; }

  /* Once the bar is full, "Hand it in" needs its room. */
  footer:has(.last-call) progress { display: none; }
}

@media (max-width: 700px) {
  .speech { font-size: 1.1em; }
  textarea { --line: 1.8rem; height: calc(var(--line) * 3); font-size: 1.2rem; }
}

/* His bubble and all that's under the drawing have to fit the window together, so that no scrolling
   can hide his words. The largest bubble and the rest of the sheet take 260 pixels, with the taller
   buttons of a touch screen. */
@media (max-height: 480px) {
  .pad { gap: 6px; padding-bottom: 8px; }
  textarea { min-height: var(--line); max-height: calc(100svh - 260px); }
}
