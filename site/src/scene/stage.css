.stage {
  overflow: clip;
  container-type: inline-size;
  border-radius: 14px;
  background: repeating-linear-gradient(90deg, #ecd59f 0 26px, #e7cd92 26px 52px);
  box-shadow: var(--lift);
}

.bubble {
  position: relative;
  margin: 14px 14px -1px;
  padding: 0.7rem 1.4rem;
  border-radius: 20px;
  background: var(--bubble);
  color: var(--ink);
  font: clamp(1.05rem, 0.7rem + 1.6cqi, 1.5rem) / 1.4 var(--serif);
}
.bubble > :global(p) { text-align: center; }

/* The height never drops below the drawing's own, so its top, with the bubble's tail, isn't cropped. */
svg {
  display: block;
  width: 100%;
  height: max(100cqi * 280 / 1200, min(40cqi, 210px));
}

/* The darkness goes on up the wall, behind the bubble. */
.night svg { overflow: visible; }
