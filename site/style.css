@import "stet/look";

@palette { color: #b5301f; gray: warm }

:root {
  --blotter: #1d3a39;
  --cream: #f6ecd2;
  --paper: #fbf6e6;
  --pad-yellow: #f7f1c9;
  --bubble: #fffdf6;
  --ink: #26242a;
  --faint-ink: #676052;
  --red-pencil: #b5301f;
  --blue-pen: #22408c;
  --brass: #e9c271;
  --rule: #ddd2b4;
  --lift: 0 10px 26px rgb(0 0 0 / 0.32);
  --sheet-gap: 16px;
  --serif: Georgia, "Iowan Old Style", "Liberation Serif", serif;
  --typewriter: "Courier Prime", "Courier New", "Liberation Mono", monospace;
  --font-heading: var(--serif);
  --font-size: 15px;
  --radius: 6px;
}

html { background: radial-gradient(ellipse at top, #2a504d, var(--blotter) 70%) fixed var(--blotter); }
html:has(.school) { background: radial-gradient(ellipse at top, #1c2547, #0b0f22 70%) fixed #0b0f22; }
body { background: none; }

.office {
  display: grid;
  grid-template-columns: minmax(0, 1fr);
  gap: 14px;
  max-width: 1160px;
  margin: 0 auto;
  padding: 14px clamp(10px, 2.5vw, 24px) 48px;
  background: none;
}

/* The look's grays are too cold for this paper. */
.office { --secondary: #e9dfc3; --muted: #f1e9d2; --accent: #f1e9d2; --border: var(--rule); }

.office main, .column { display: grid; grid-template-columns: minmax(0, 1fr); gap: var(--sheet-gap); align-content: start; }
.thirds { display: grid; grid-template-columns: repeat(auto-fit, minmax(min(300px, 100%), 1fr)); gap: var(--sheet-gap); }

/* A piece of paper on the desk. */
.sheet {
  display: flex;
  flex-direction: column;
  align-items: stretch;
  gap: 12px;
  min-width: 0;
  max-width: none;
  padding: 18px 20px;
  border-radius: 4px;
  background: var(--paper);
  color: var(--ink);
  box-shadow: var(--lift);
}
.sheet h2 { margin: 0; font: bold 1.35rem / 1.25 var(--serif); letter-spacing: 0; }
:where(.office p) { margin: 0; }

/* A table on a sheet. Where it's short of room, the sheet sets --cell-padding to close up the gaps
   between its columns. Otherwise they're data_table's own. */
.sheet { --row-background: var(--paper); }
.sheet tr > :not(:first-child) { padding-inline-start: var(--cell-padding, revert-layer); }
.sheet tr > :not(:last-child) { padding-inline-end: var(--cell-padding, revert-layer); }

/* A list of sums, each with its label on the left. */
.figures { display: grid; gap: 4px; margin: 0; font-variant-numeric: tabular-nums; }
.figures div { display: flex; justify-content: space-between; gap: 12px; }
.figures :is(dt, dd) { margin: 0; color: inherit; font: inherit; }

.handwriting { color: var(--blue-pen); font-family: var(--serif); font-style: italic; }
.typewritten { font-family: var(--typewriter); font-weight: bold; }
button.large { width: 100%; min-height: 46px; margin-top: auto; font-size: 1.05rem; }

/* A letter, with a narrower column beside it and perhaps a table below. */
.spread { display: grid; grid-template-columns: minmax(0, 1fr); gap: var(--sheet-gap); align-items: start; outline: 0; }

@media (min-width: 900px) {
  .spread { grid-template: auto 1fr / minmax(0, 1fr) 400px; }
  .spread > .column { grid-area: 1 / 2 / 3; }
}
