# Reviews

## 2027-01-09, at 7cdbdb7

One small bug, about the keyboard's focus. No wrong answer was found, and no loss of notes but those
that README.md names.

### What was tried

All of it was on the released site, in Chromium. No screen reader or other browser was used.

- 75 fairs, across the five levels, were marked at random and then finished on hints. A separate model
  read each puzzle off the page, and found one answer by search. It agreed with the ticks, crosses,
  sums, meters, reasons, hints, Follow the lights, Undo, Redo and free play.
- About 1,400 Grand Carnivals were opened. The slowest took 2.5 s, and the longest diary had 15 entries.
- Saving: two tabs, Back to a page that another tab had changed, storage that was full, blocked, cleared
  or cut short, notes on 999 fairs, and a killed browser.
- Odd links and fair numbers, the keys in the picker and in the sheet's list, L during a drag, a drag
  with the wrong button, touch, and windows from 320 by 256 up.

### Bugs

**1. Pressing L while a hint is open loses the keyboard's place.**

- Input: Grand Carnival No. 1, with empty cards, at 1400 by 900. Tab to Get a hint, and press Enter.
  It says "Look at 6:45. It tells you something about Burger’s cord." Press L, and then Tab.
- Right answer: the focus stays on a control, near where the player was. The ticket says "Someone who
  pressed it by keyboard doesn't lose their place", and README.md that the button and the key keep the focus.
- What it did: the 10 cords were crossed out, the hint closed, and nothing had the focus. Tab went to
  Shortcuts, in How to play, and scrolled the page. Get a hint was 91 more Tabs away.
- Closing a hint by Write that down or Dismiss does the same.
- Nothing has the focus either after L solves a fair from a card, where README.md says that the toolbar
  has it. On Village Green No. 1, pick 3, 4, 2 and 3 A from left to right, and press L. That one does
  little harm, since Tab then goes to the first switch.

### For the owner to decide

README.md names each of these, so none is counted as a bug. Each was seen.

- **Should just opening a second tab stop the first from saving?** Fill the browser's storage, press L on
  Grand Carnival No. 1, and make room again. Open another fair in a new tab, and mark nothing there.
  That counts as another tab's save, so the first tab never saves again, and a reload loses all of its
  unsaved marks. The warning does stay up, but it says "The browser may be full" and "You can go on marking".
- **Should Start over ask first?** One click and a reload lose a fair's notes for good.
- **Should notes outlast a crash?** A browser that was killed 3 s after a press of L lost its 10
  crossings, with no warning.
- **Should an entry that nothing can fit always get a cross?** On Village Green No. 1, put Arcade and
  Ramen on Red. White can't then have blown at 6:00, yet that entry stays unmarked.
- **Should Follow the lights say when it skips a card?** On Grand Carnival No. 1 at 6:45, cross out Purple
  for Burger, and press L. Burger's card is left alone, though the ticket says "each running stall". The
  message says only "6 cords", but the entry's cross does name Burger.

## 2027-01-09, at b881ec2

A second look at the same code, where the review above didn't go. Two bugs, both in how the page is
drawn. No wrong answer was found, and no new way to lose notes.

### What was tried

The page was the released site, in Chromium. Touch and high contrast were emulated. No real phone,
screen reader or other browser was used.

- All 49,995 fairs were set by a native build of the rules, and a separate model agreed with every
  entry of every diary. The page drew the same lamps on 400 Grand Carnivals. README.md's counts of 16
  and 286 wirings are right.
- Grand Carnival No. 1510 is the only fair with the full 16 entries. All 16 show, and hints solve it.
- A mark was made in one tab while another was opening or reloading a fair, 72 times, some with that tab
  slowed fourfold. None was lost. Nor was any lost by a tab that was frozen while another marked its fair.
- Start over with saves failing, which the proof of the warning leaves out. The warning shows.
- What's under the pointer after a press, at six sizes, and tapping twice with the page scrolled.
- High contrast, reduced motion, a 24 px default font, Caps Lock, and marking with the diary sorted.

### Bugs

**1. On a narrow screen, the cards jump under the finger, so the next tap makes a wrong mark.**

- Input: Village Green No. 1, with empty cards, at 390 by 800, by touch. Scroll until the cards are at the
  top of the window, with the diary out of sight. Tap 1 on Arcade's card. A second later, tap the same
  spot to take it back.
- Right answer: the cards don't move, and end up empty, as they do with the diary in sight. README.md says
  that on a narrow screen the cards "stay put" as the sheet changes.
- What it did: the first tap moved the cards down 20 px, and the second picked White. Arcade was left on
  White at 1 A, and both picks were saved. Undo does take them back.
- From the same start, tap Get a hint twice, a second apart, which should spell the hint out. The first tap
  moved the cards down 67 px. The second picked 2 A for Ramen, and the hint closed.
- It's also seen with the diary in sight, at 768 by 1024, scrolled to the page's end. Tapping 4 on Burger's
  card moved the cards 50 px, and a second tap put Burger on Red. Other chips there moved them 80 px.

**2. In high contrast, the shown entry's sums can't be read, and lit and dark lamps look the same.**

- Input: Grand Carnival No. 1, showing 6:45, at 1400 by 900, with `forced-colors: active`, as under
  Windows' contrast themes. Both the dark and the light theme do it.
- Right answer: the sheet reads "Purple: Burger (1–6 A) + Karaoke (1–6 A) ≥ 7". The diary shows that Burger
  and Karaoke went dark, and that Coffee and Popcorn stayed lit. Those are the puzzle's clues.
- What it did: that sum's names and its "≥ 7" were black on near black, or white on near white. The other
  entries' sums were clear, so choosing a sum is what hides it. In the diary, all four stalls had the same
  bare icon, and the key had nothing beside "stayed lit" or "went dark".
- The caption and the picture still tell the lights, an entry at a time.

### For the owner to decide

Each was seen. None is counted as a bug, since nothing promises otherwise.

- **Should Start over ask first?** The review above asks this too, and here's a way to press it by accident.
  On Grand Carnival No. 1 at 390 by 800, finish with 4 A for Sushi. Start over moves to where that chip was,
  so another tap there empties the cards and ends free play. Undo brings them back until a reload.
- **Should Next fair go back to the top?** At 390 by 800, the new Grand Carnival opens at its cards, with
  its name and its picture out of sight.
- **Should the keys work on a Cyrillic layout?** With the key events that one sends, L and Ctrl+Z did
  nothing. The buttons are still there.
- **Should other buttons keep the keyboard's place?** As in the first review's bug, nothing has the focus
  after Next fair, Start over, or the last Undo. Tab still goes to Redo after that Undo.
