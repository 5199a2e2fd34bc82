/* room.stet works out the picture's size from this layout. If you change a breakpoint, the page's
   width or padding, a column or the caption's room, change its constant there too. */

.page { display: flex; flex-direction: column; max-width: 1500px; margin-inline: auto; padding: 0 20px 16px }

main {
  flex: 1;
  display: grid;
  grid-template: "stage side" auto "desk side" 1fr / minmax(0, 1fr) 420px;
  column-gap: 20px;
  align-items: start;
}

.stage, .cards { overflow: hidden; border: 1px solid var(--line); background: var(--card) }
.cards { border-top: 0; border-radius: 0 0 14px 14px }
.desk { grid-area: desk }
.side { display: flex; flex-direction: column; grid-area: side; gap: 12px; align-self: stretch }

/* It's as tall as the picture and the caption's room, whatever the caption says. A caption that
   needs more takes it from the picture, so that the cards don't move. */
.stage {
  --caption-room: 4rem;
  display: flex;
  flex-direction: column;
  grid-area: stage;
  box-sizing: content-box;
  padding-top: var(--caption-room);
  border-bottom: 0;
  border-radius: 14px 14px 0 0;
}

/* A browser scrolls to keep something in view still. That has to be the cards or the toolbar. */
.stage, .side > :global(*), .desk > :global(.reminder) { overflow-anchor: none }

/* It stays in view, and has a place of its own at the end, so that all can be scrolled clear of it. */
.dock { position: sticky; top: 4.5rem; bottom: 10px; z-index: 5; display: grid; gap: 6px }
.dock :global(.reminder) { position: static; margin: 0 }

/* In one column, the diary goes between the picture and the cards, since it's read with both.
   The sums go after the cards, which would otherwise move as sums come and go. */
@media (width < 1040px) {
  .page { padding-inline: 8px }
  main { display: flex; flex-direction: column; gap: 12px; align-items: stretch }
  .stage, .cards { border: 1px solid var(--line); border-radius: 14px }
  .side { display: contents }
  .side > :global(:not(.diary)) { order: 1 }
  .dock { top: auto; margin-top: auto }
}

@media (1040px <= width < 1280px) {
  .stage { --caption-room: 6rem }
}

@media (width < 600px) {
  .stage { --caption-room: 9.5rem }
}

@media (width < 360px) {
  .stage { --caption-room: 11.5rem }
}
