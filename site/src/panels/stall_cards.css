/* The columns line up with the stalls in the picture. room.stet allows for the cards' height. */
.stall-cards { display: grid; grid-auto-columns: minmax(0, 1fr); grid-auto-flow: column }

.stall-card {
  display: grid;
  grid-template-columns: minmax(0, 1fr);
  gap: 7px;
  align-content: start;
  padding: 8px 1px 10px;
  border-top: 2px solid var(--line);
  transition: background 0.2s, border-color 0.2s;
}

.stall-card + .stall-card { border-left: 1px solid #ffffff10 }
.running { border-top-color: var(--bulb); background: #ffc8570f }

h3 { display: flex; gap: 5px; align-items: center; justify-content: center; margin: 0; font-size: 0.9rem }
h3 :global(svg) { flex: none }
.running h3 { color: var(--bulb) }

.chips { display: flex; flex-wrap: wrap; gap: 3px; justify-content: center }
.stall-cards:not(.crowded) .loads { flex-wrap: nowrap; margin-inline: 4px }
.crowded .chips { max-width: 100px; margin-inline: auto }

.option {
  --color: var(--cord, var(--bulb));
  position: relative;
  display: grid;
  place-items: center;
  flex: 0 1 auto;
  width: 30px;
  min-width: 0;
  height: 30px;
  min-height: 0;
  padding: 0;
  border: 1.5px solid #5b5590;
  border-radius: 7px;
  color: #ece8f7;
  font-size: 0.9rem;
  font-weight: 700;
  touch-action: manipulation;
  user-select: none;
  transition: background 0.12s, opacity 0.12s;
}

.option.cord { border-color: var(--color); border-radius: 15px; color: var(--color) }
.stall-cards:not(.crowded) .cord { width: auto; padding-inline: 7px; font-size: 0.85rem }
.option:hover { background: #ffffff1f }
.option.passed-over { border-color: transparent; opacity: 0.5 }
.option[aria-pressed="true"] { border-color: var(--color); background: var(--color); color: #17132f }

.crossed::after {
  content: "";
  position: absolute;
  width: 26px;
  border-top: 2px solid #b4aed6;
  rotate: -45deg;
}

.stall-card.hinted { outline: 2px solid var(--bulb); outline-offset: -2px; border-radius: 10px }
.option.hinted { outline: 2px dashed var(--alarm); background: #ff857733 }

/* In a single row, a crowded card's contents shrink to keep clear of its edges. */
@media (width >= 820px) {
  .crowded .stall-card { container-type: inline-size; padding-inline: 4px }
}

@container (width < 102px) {
  .crowded .option { width: 26px; height: 26px }
  .crowded .chips { max-width: 86px; gap: 2px }
  .crowded h3 { gap: 3px; font-size: 0.8rem }
}

@container (width < 88px) {
  .crowded h3 { font-size: 0.75rem }
  .crowded h3 :global(svg) { display: none }
}

@media (width < 820px) {
  .stall-cards { grid-auto-flow: row; grid-template-columns: repeat(auto-fill, minmax(165px, 1fr)) }
  .chips, .crowded .chips { flex-wrap: nowrap; max-width: none; margin-inline: 4px }
}

@media (forced-colors: active) {
  .running h3 { background: Highlight; color: HighlightText; forced-color-adjust: none }
  .stall-card.hinted { outline-width: 3px }
  .option[aria-pressed="true"] { border-color: Highlight }
}
