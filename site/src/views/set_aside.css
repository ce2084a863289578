/* The briefing's button takes the focus, which scrolls a short window. This stays in sight. */
.set-aside {
  position: sticky;
  top: 0;
  z-index: 1;
  flex-direction: row;
  align-items: center;
  justify-content: space-between;
  padding: 10px 14px;
  border-left: 10px solid var(--red-pencil);
}
.lines { display: grid; gap: 6px; }
button { flex: none; }
