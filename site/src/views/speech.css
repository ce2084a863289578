/* It keeps room for the lines that he usually needs, so that the pad stays still. If a wide font
   needs more, it grows. */
.speech { min-height: calc(var(--lines, 2) * 1.45em); font-size: 1.25em; line-height: 1.45; }
.aside { color: var(--faint-ink); font-style: italic; }

/* Only its words give a line any height, so it closes up when the last of them has gone. */
.speech p:has(.word) { line-height: 0; }
.word {
  display: inline-block;
  margin: 0 -0.12em;
  padding: 0 0.12em;
  border-radius: 6px;
  line-height: 1.45;
  vertical-align: top;
}
.word.taken { color: #a8a08d; }
.word.next { background: #fbe29a; }
.word.fading { animation: fade 2.5s ease-in forwards; }
.word.gone { visibility: hidden; line-height: 0; }

@keyframes fade { to { opacity: 0.15; } }

@media (max-width: 1099px) { .speech { --lines: 3; } }
@media (max-width: 700px) { .speech { font-size: 1.1em; } }
@media (max-width: 400px) { .speech { --lines: 4; } }
