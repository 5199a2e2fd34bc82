.page { max-width: 1500px; margin-inline: auto; padding: 0 20px 16px }

main {
  display: grid;
  grid-template: "stage side" auto "desk side" 1fr / minmax(0, 1fr) 420px;
  column-gap: 20px;
  align-items: start;
}

.stage, .cards { overflow: hidden; border: 1px solid var(--line); background: var(--card) }
.stage { grid-area: stage; border-bottom: 0; border-radius: 14px 14px 0 0 }
.cards { border-top: 0; border-radius: 0 0 14px 14px }
.desk { grid-area: desk }
.side { display: grid; grid-area: side; grid-template-columns: minmax(0, 1fr); gap: 12px }

/* It stays in view, and has a place of its own at the end, so that all can be scrolled clear of it. */
.dock { position: sticky; bottom: 10px; z-index: 5; display: grid; gap: 6px }
.dock :global(.reminder) { position: static; margin: 0 }

/* In one column, the diary goes between the picture and the cards, since it's read with both.
   The sums go after the cards, which would otherwise move as sums come and go. */
@media (width < 1040px) {
  .page { padding-inline: 8px }
  main { display: flex; flex-direction: column; gap: 12px; align-items: stretch }
  .stage, .cards { border: 1px solid var(--line); border-radius: 14px }
  .side { display: contents }
  .side > :global(:not(.diary)) { order: 1 }
}
