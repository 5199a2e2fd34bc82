# Reviews

## 2027-01-09, at 7cdbdb7

One small bug, about the keyboard's focus. No wrong answer was found, and no loss of notes but those
that README.md names.

### What was tried

All of it was on the released site, in Chromium. No screen reader or other browser was used.

- 75 fairs, across the five levels, were marked at random and then finished on hints. A separate model
  read each puzzle off the page, and found one answer by search. It agreed with the ticks, crosses,
  sums, meters, reasons, hints, Follow the lights, Undo, Redo and free play.
- About 1,400 Grand Carnivals were opened. The slowest took 2.5 s, and the longest diary had 15 entries.
- Saving: two tabs, Back to a page that another tab had changed, storage that was full, blocked, cleared
  or cut short, notes on 999 fairs, and a killed browser.
- Odd links and fair numbers, the keys in the picker and in the sheet's list, L during a drag, a drag
  with the wrong button, touch, and windows from 320 by 256 up.

### Bugs

**1. Pressing L while a hint is open loses the keyboard's place.**

- Input: Grand Carnival No. 1, with empty cards, at 1400 by 900. Tab to Get a hint, and press Enter.
  It says "Look at 6:45. It tells you something about Burger’s cord." Press L, and then Tab.
- Right answer: the focus stays on a control, near where the player was. The ticket says "Someone who
  pressed it by keyboard doesn't lose their place", and README.md that the button and the key keep the focus.
- What it did: the 10 cords were crossed out, the hint closed, and nothing had the focus. Tab went to
  Shortcuts, in How to play, and scrolled the page. Get a hint was 91 more Tabs away.
- Closing a hint by Write that down or Dismiss does the same.
- Nothing has the focus either after L solves a fair from a card, where README.md says that the toolbar
  has it. On Village Green No. 1, pick 3, 4, 2 and 3 A from left to right, and press L. That one does
  little harm, since Tab then goes to the first switch.

### For the owner to decide

README.md names each of these, so none is counted as a bug. Each was seen.

- **Should just opening a second tab stop the first from saving?** Fill the browser's storage, press L on
  Grand Carnival No. 1, and make room again. Open another fair in a new tab, and mark nothing there.
  That counts as another tab's save, so the first tab never saves again, and a reload loses all of its
  unsaved marks. The warning does stay up, but it says "The browser may be full" and "You can go on marking".
- **Should Start over ask first?** One click and a reload lose a fair's notes for good.
- **Should notes outlast a crash?** A browser that was killed 3 s after a press of L lost its 10
  crossings, with no warning.
- **Should an entry that nothing can fit always get a cross?** On Village Green No. 1, put Arcade and
  Ramen on Red. White can't then have blown at 6:00, yet that entry stays unmarked.
- **Should Follow the lights say when it skips a card?** On Grand Carnival No. 1 at 6:45, cross out Purple
  for Burger, and press L. Burger's card is left alone, though the ticket says "each running stall". The
  message says only "6 cords", but the entry's cross does name Burger.
