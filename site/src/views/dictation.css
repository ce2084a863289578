.pad { --binding: 26px; position: relative; padding-top: var(--binding); background: var(--pad-yellow); }

/* The wire binding. */
.pad::before {
  content: "";
  position: absolute;
  inset: -7px 18px auto;
  height: 22px;
  background:
    linear-gradient(90deg, transparent 10px, #b9bcb8 10px 14px, transparent 14px) 0 0 / 24px 17px round no-repeat,
    radial-gradient(circle at 50% 16px, var(--blotter) 4px, transparent 4.5px) 0 0 / 24px 22px round no-repeat;
}

/* The rule for short windows, where writing scrolls the page. His bubble sticks to the top while the
   drawing slides away under it. Everything below the drawing has to fit along with it, so that
   no scrolling can hide his words, and the pad's lines get whatever height is left. */
:global(.bubble:has(> .speech)) { position: sticky; top: 0; }

@media (max-height: 480px) {
  :global(.office):has(.pad) {
    /* These two are set elsewhere, so in_sight.tests measures whether the sum still holds. The
       tallest bubble has three lines of 43.5px inside 22.4px of padding, and this rounds it up. */
    --tallest-bubble: 154px;
    --touch-button: 44px;

    --above-buttons: 6px;
    --below-buttons: 8px;
    --below-sheet: 6px;
    padding-bottom: var(--below-sheet);
  }

  .pad { gap: var(--above-buttons); padding-bottom: var(--below-buttons); }

  .pad :global(textarea) {
    --above: calc(var(--tallest-bubble) + var(--sheet-gap) + var(--binding));
    --below: calc(var(--above-buttons) + var(--touch-button) + var(--below-buttons) + var(--below-sheet));
    min-height: var(--line);
    max-height: calc(100svh - var(--above) - var(--below));
  }
}
