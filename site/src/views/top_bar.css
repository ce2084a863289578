header { display: flex; flex-wrap: wrap; align-items: center; gap: 6px 10px; min-height: 36px; color: var(--cream); }
h1 { margin: 0 auto 0 0; font: italic bold clamp(1.4rem, 4vw, 2rem) / 1.1 var(--serif); white-space: nowrap; }
button { background: none; color: inherit; }
button:hover { background: rgb(255 255 255 / 0.12); }
button:focus-visible { outline: 2px solid var(--brass); }

ol { display: flex; gap: 4px; margin: 0; padding: 0; list-style: none; font-size: 0.9rem; }
li { margin: 0; padding: 4px 10px; border-radius: 14px; background: rgb(0 0 0 / 0.22); text-align: center; }
li b { color: var(--brass); }
li[aria-current] { background: var(--brass); color: var(--ink); font-weight: bold; }

@media (max-width: 940px) {
  ol { order: 1; width: 100%; font-size: 0.8rem; }
  li { flex: 1; align-content: center; padding: 3px 0; }
  li b { display: block; }
}

@media (max-width: 460px) {
  .night-school { order: 2; width: 100%; border-radius: 14px; background: rgb(0 0 0 / 0.22); }
}
