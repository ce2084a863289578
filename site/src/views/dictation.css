.pad { position: relative; padding-top: 26px; background: #f7f1c9; }

/* The wire binding. */
.pad::before {
  content: "";
  position: absolute;
  inset: -7px 18px auto;
  height: 22px;
  background:
    linear-gradient(90deg, transparent 10px, #b9bcb8 10px 14px, transparent 14px) 0 0 / 24px 17px round no-repeat,
    radial-gradient(circle at 50% 16px, var(--blotter) 4px, transparent 4.5px) 0 0 / 24px 22px round no-repeat;
}

/* His bubble and all that's under the drawing have to fit the window together, so that no scrolling
   can hide his words. The largest bubble and the rest of the sheet take 260 pixels, with the taller
   buttons of a touch screen. */
@media (max-height: 480px) {
  .pad { gap: 6px; padding-bottom: 8px; }
  .pad :global(textarea) { min-height: var(--line); max-height: calc(100svh - 260px); }
}
