.diary {
  --ink: #33291c;
  --rule: #dccba4;
  padding: 14px 12px 12px;
  border-left: 7px solid #9c3b32;
  border-radius: 4px 14px 14px 4px;
  background: var(--paper);
  color: var(--ink);
}

h2 { margin: 0 4px 2px; font: italic 700 1.35rem var(--font-heading) }

.entries, .entries :global(:is(table, thead, th, td)) { border: 0; border-radius: 0; background: none; box-shadow: none; color: inherit }
.entries :global(table) { width: 100%; table-layout: auto }
.entries :global(:is(th, td)) { height: 34px; padding: 0 4px; border-bottom: 1px solid var(--rule) }
.entries :global(th) { height: 30px; color: #75643f; font-size: 0.75rem }
.entries :global(.stall) { padding: 0 1.5px; text-align: center }
th.stall :global(svg) { display: inline-block; vertical-align: middle }
.entries :global(:is(th, td):last-child) { padding-left: 8px }
.entries :global(tbody tr) { position: relative; background: none }
.entries :global(tbody tr:hover) { background: #f1e3bd }
.entries :global(tbody tr.shown) { background: #ffdf94 }

.entries :global(:is(th, td):first-child) { width: 1%; padding-right: 8px }

/* The time's button stretches over its whole row. */
.time { position: static; font: italic 600 1rem var(--font-heading); cursor: pointer }
.time::after { content: ""; position: absolute; inset: 0 }

.lamp {
  display: inline-grid;
  place-items: center;
  width: 24px;
  height: 24px;
  border-radius: 50%;
  vertical-align: middle;
}

.lit { background: #ffc02e; box-shadow: 0 0 0 1px #c98a00 inset, 0 0 7px #ffc02e; color: #402c00 }
.dark-lamp { background: #211b48; color: #e4defa }
.unknown { border: 1.5px dashed #4d5f94; background: #c9d3ea; color: #2d3c69 }

/* In a font that's too wide for the row, a word breaks before a tick is pushed off the paper. */
.headline { display: block; font: italic 0.95rem / 1.05 var(--font-heading); white-space: normal; overflow-wrap: anywhere }
.blew { color: var(--cord-ink, var(--ink)); font-weight: 700 }
.smudged { color: #3d4d80; font-size: 0.85rem; text-shadow: 2px 3px 5px #4d5f94 }

.outcome { display: flex; gap: 4px; align-items: center; justify-content: space-between }

/* An unmarked entry's is blank, and only keeps the place. */
.tick {
  display: grid;
  flex: none;
  place-items: center;
  width: 19px;
  height: 19px;
  border-radius: 4px;
  color: white;
}

.tick :global(svg) { width: 14px; height: 14px; stroke-width: 3.5 }
.fits { background: #1d7a3c }
.clashes { background: #c4281c }

.key { display: flex; gap: 14px; margin: 10px 4px 0; color: #66562f; font-size: 0.8rem }
.key .lamp { width: 12px; height: 12px; margin: -2px 5px 0 0 }

@media (width < 460px) {
  .diary { padding-inline: 5px; border-left-width: 4px }
  .entries :global(.stall) { padding: 0 0.5px }
  .lamp { width: 21px; height: 21px }
  .headline, .time { font-size: 0.85rem }
  .entries :global(:is(th, td):first-child) { padding-inline: 2px 4px }
}

@media (width < 360px) {
  .diary { padding-inline: 3px }
  .lamp { width: 18px; height: 18px }
  .lamp :global(svg) { width: 13px; height: 13px }
  .headline, .time { font-size: 0.8rem }
  .entries :global(:is(th, td):last-child) { padding-inline: 4px 2px }
}

/* A lamp's color is a clue, so it's kept, inside a ring of the theme's. */
@media (forced-colors: active) {
  .lamp { border: 2px solid CanvasText; background-clip: padding-box; box-shadow: none; forced-color-adjust: none }
  .unknown { border-style: dashed }
  .key .lamp { width: 16px; height: 16px }
}
