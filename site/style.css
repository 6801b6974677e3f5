@import "stet/look";

/* The studio is always dim, so that the glazes glow. Each view's own styles are beside its code. */
@palette { color: #e58a3c; gray: warm }

:root {
  --font-heading: "Iowan Old Style", "Palatino Linotype", Palatino, Georgia, "Liberation Serif", serif;
  --radius: 8px;
  --chalk: #f1e7d8;
  --dust: #b5a594;
  --panel: #261e19;
  --edge: #42362d;
  --ember: #f2a053;
  --warning-height: 0px;
}

h1, h2, h3, p { margin: 0 }
h1, h2 { font-family: var(--font-heading); font-weight: 500; letter-spacing: 0 }

.studio {
  min-height: 100dvh;
  padding-bottom: 1rem;
  background: radial-gradient(60rem 42rem at 14% 22%, #3d3026, #1c1612 75%);
  color: var(--chalk);
}

/* The warning of unsaved moves is the only part that runs from edge to edge. */
.studio > :is(header, main) { margin-inline: max(1.5rem, 50% - 47rem) }

main {
  display: grid;
  grid-template-columns: minmax(var(--least-table, 0), 22fr) minmax(0, 35fr) minmax(22rem, 22fr);
  gap: 1.25rem;
  align-items: start;
}

/* A set's three bowls stand side by side. */
main:has(.bowls) { --least-table: 19rem }

.table-side, .bench, .kiln-side {
  display: grid;
  gap: 0.75rem;
  grid-template-columns: minmax(0, 1fr);
}

dialog {
  width: min(40rem, 100% - 2rem);
  max-width: none;
  border: 1px solid var(--edge);
  background: var(--panel);
  color: var(--chalk);
}

dialog.confirm { width: min(26rem, 100% - 2rem); white-space: pre-line }
dialog h2 { margin-bottom: 0.75rem; font-size: 1.5rem }

/* While that warning shows, dialogs and whatever is scrolled into view stay below it. */
:root:has(.unsaved) { --warning-height: 2.5rem; scroll-padding-top: var(--warning-height) }
dialog::backdrop { top: var(--warning-height) }

.unsaved ~ dialog {
  top: var(--warning-height);
  max-height: calc(100dvh - var(--warning-height) - 2rem);
}

.bench { outline: none; container-type: inline-size }

.panel {
  display: grid;
  gap: 0.5rem;
  padding: 0.75rem;
  border: 1px solid var(--edge);
  border-radius: 12px;
  background: var(--panel);
  outline: none;
}

.panel .primary { min-height: 2.5rem; font-size: 1rem }
.primary:disabled { background: #3b2d22; color: var(--dust); opacity: 1 }

.advice {
  min-height: 3.25rem;
  padding: 0 1.5rem;
  font: 1.1875rem/1.35 var(--font-heading);
  text-align: center;
  text-wrap: balance;
}

.finish-name { font-style: italic }
.finish-name::first-letter { text-transform: uppercase }

/* A finger drags inside the triangle, and scrolls the page from anywhere else. */
.triangle {
  position: absolute;
  inset: 0;
  clip-path: polygon(50% 5%, 98% 93%, 2% 93%);
  cursor: crosshair;
  touch-action: none;
  user-select: none;
  -webkit-user-select: none;
}

/* These sit in the empty corners above the triangle. */
.key, .readout { position: absolute; top: 6%; pointer-events: none }

.key {
  left: 0.75rem;
  max-width: 9.5rem;
  margin: 0;
  padding: 0;
  list-style: none;
  text-wrap: balance;
}

.key li {
  display: flex;
  align-items: center;
  gap: 0.5rem;
  margin: 0 0 0.125rem;
  color: var(--dust);
  font-size: 0.8125rem;
}

/* Where the corner beside the triangle is too small for the key, it goes below. */
@container (width < 31rem) {
  .key { position: static; display: flex; flex-wrap: wrap; column-gap: 0.75rem; max-width: none }
}

.readout { right: 0.75rem; font-variant-numeric: tabular-nums; text-align: right }

.pot-picture { display: block; width: 100%; aspect-ratio: 5 / 4 }
.tile-picture { display: block; width: 100%; aspect-ratio: 11 / 14 }
.shares { font-size: 0.6875rem; font-variant-numeric: tabular-nums; white-space: nowrap }

/* The color of the kiln's glow at each heat. */
.heat-lowest { --glow: #ea6a48 }
.heat-low { --glow: #f0853c }
.heat-middle { --glow: #f7a63e }
.heat-high { --glow: #fbca5c }
.heat-highest { --glow: #fff0b4 }

/* On a tablet, the bowl and the tile in hand go above the chart and the kiln. */
@media (width < 68rem) {
  main { grid-template-columns: minmax(0, 3fr) minmax(21rem, 2fr); gap: 0.75rem 1.25rem }

  .table-side {
    grid-column: 1 / -1;
    grid-template-columns: subgrid;
    column-gap: normal;
    align-items: center;
  }

  .bowl { justify-self: center; width: min(100%, 22rem) }
}

/* On a phone there's one column, with the tile in hand just above the rack that it's picked from. */
@media (width < 44rem) {
  .studio {
    background-size: 100% 42rem;
    background-repeat: no-repeat;
    background-color: #1c1612;
  }

  .studio > :is(header, main) { margin-inline: 0.75rem }
  main { display: flex; flex-direction: column; align-items: stretch }
  .table-side, .kiln-side { display: contents }
  .bowl { align-self: center; width: min(100%, 17rem) }

  /* It comes early in the markup, so the browser would hold it still, and push the kiln off the top
     as the verdict grows between them. */
  .inspector { order: 1; overflow-anchor: none }
  .rack { order: 2 }
  .shelf.unused { display: none }
  .advice { padding: 0.5rem 0 0; min-height: 3.5rem; font-size: 1.0625rem }
  .key, .readout { top: 2%; font-size: 0.8125rem }
  .key { left: 0 }
  .readout { right: 0 }
}
