.sum-sheet { padding: 10px 8px; border: 1px solid var(--line); border-radius: 14px; background: var(--card) }

header { display: flex; gap: 8px; align-items: center; min-height: 36px; margin-inline: 4px }
h2 { flex: 1; margin: 0; color: var(--bulb); font: italic 700 1.2rem var(--font-heading) }
.fold { display: flex; gap: 4px; align-items: center; justify-content: start; width: 100%; min-height: 36px; font: inherit; cursor: pointer }
select { flex: none; width: auto }

ol { margin: 6px 0 0; padding: 0; list-style: none }
li { margin: 0 }
p { margin: 0 8px }

.sum {
  display: grid;
  grid-template-columns: 8px 2.7em minmax(0, 1fr);
  gap: 0 4px;
  align-items: baseline;
  width: 100%;
  padding: 4px;
  border: 1.5px solid transparent;
  border-radius: 7px;
  font-size: 0.9rem;
  line-height: 1.35;
  text-align: left;
  white-space: normal;
  cursor: pointer;
}

.sum:hover { background: #ffffff14 }
.when { font: italic 600 1em var(--font-heading) }

/* The shown entry's sums have a pointer, and a broken one has a frame and a flag. */
.sum::before { content: ""; width: 8px; height: 10px; clip-path: polygon(0 0, 100% 50%, 0 100%) }
.sum[aria-current="true"] { background: #ffc85724 }
.sum[aria-current="true"]::before { background: var(--bulb) }
.sum[aria-current="true"] .when { color: var(--bulb) }
.sum.broken { border-color: var(--alarm) }
.flag { color: var(--alarm); white-space: nowrap }
.flag :global(svg) { display: inline-block; width: 14px; height: 14px; stroke-width: 3.5; vertical-align: -2px }

/* Every border is drawn there, so only a broken sum's is left showing. */
@media (forced-colors: active) {
  .sum { border: 3px solid Canvas }
  .sum.broken { border-color: CanvasText }
  .sum[aria-current="true"] { box-shadow: 0 0 0 1px Canvas inset }
  .sum[aria-current="true"]::before { background: currentColor }
}
