# What Tripped the Street Fair

A logic puzzle in a web page. A whole street fair runs from one socket through a tree of extension
cords, and its fuses have been blowing all evening. From the warden's diary, work out which cord
each stall is on and how many amps it draws. Then switch the stalls on yourself, and watch the bulbs
fail.

It's written in Stet, whose pages are experimental. It has been tried only in Chromium.

    stet run --watch     # serves it at http://127.0.0.1:8080
    stet test --scripts  # runs the tests, some of which need Chromium
    stet prove           # proves the claims
    stet release         # writes the site to site/dist

## How to play

- **Click a diary entry** to replay it. Each fuse's meter shows what your notes allow it to have
  carried, counting each stall only on its places (see The sums). If a stall has no place, the meters
  ignore the lights, and a smudged entry's show the loads before any fuse blew. The caption says which.
- **The sheet of sums** lists the whole diary's live and broken sums, by time and then by cord. Choose
  one to replay its entry. You can narrow the sheet to one stall until you change fair, or fold it
  away, which lasts across fairs and reloads. Free play has no sheet.
- **The cards and the toolbar stay put** through any mark, Undo, Redo or hint, wherever the page is
  scrolled to. So the page may keep some blank space at its end, and a reason that outgrows the caption
  makes the picture a little shorter. The scroll bar is always there. Solving the fair may move them,
  and so may the save warning.
- **On a narrow screen** the sheet comes after the cards. While the cards are in view, so is the shown
  entry's reason, if it has a cross. Otherwise its sums are, unless the sheet is folded away. Narrowing
  the sheet doesn't narrow those.
- **A screen reader** gets the tree as a list, The cords, just before the picture. It has each cord's
  name and rating, and what it's plugged into.
- **The keyboard keeps its place.** A hint that closes gives the focus back to where it was, or to Get a
  hint if that's gone or it was nowhere. A button that becomes disabled keeps it. The sheet takes it from
  a sum that leaves. Otherwise the toolbar takes it, if what had it is gone, or if one of the game's keys
  is pressed while nothing has it. None of that scrolls the page.
- **In high contrast** the page takes the theme's colors, but the picture and the diary's lamps keep
  their own. The shown entry's sums, its running stalls and your answers are in the theme's highlight,
  and only a broken sum has a frame.
- **Pick a cord and a load** on each stall's card, or drag a stall to a fuse box with a mouse.
  Right-click, or use Cross out, to rule something out.
- **Follow the lights,** or L, crosses out the cords that disagree with the shown entry's lights, as
  one step, and says how many. It's disabled when there are none to cross out (see Following the lights).
- An entry gets a tick when your notes fit it, and a cross, with the reason, when they clash with one
  of its lights or break one of its sums. Of several broken sums, the last listed is the reason. A
  cross always has its reason, so a partly filled entry may stay unmarked even though nothing can fit it.
- Every total in a reason names the stalls that it counts, and the amps of each. It takes the entry's
  blown fuses as given. A cross's total takes the lights as given too, and says so. A hint's doesn't,
  so it may count a stall that the sheet leaves out.
- **A hint** first says where to look, and spells out the reason if you ask again. If it finds a
  mistake, Erase it takes back a wrong pick. If the truth is crossed out, it clears that stall's
  cords or its loads, so as not to give the answer away.
- A reason about a stall's light compares its cord with the fuses that the entry says blew. If the
  stall went dark, it names them all, and the stall would be behind none. If it stayed lit, it names
  the one that the stall would be behind. A stall is behind each fuse between it and the socket.
- **Start over** asks first, and the game's keys do nothing while it's asking. If another tab has
  changed the notes meanwhile, agreeing is refused, with a message. Undo brings the notes back, but not
  after a reload, a change of fair or another tab's mark.
- There are five levels, each numbered from 1 to 9999. The address names the fair, so it can be sent
  to a friend. The small levels soon repeat, apart from the stalls' names and order: Village Green
  has 16 wirings, and Market Street 286. Next fair doesn't skip repeats.
- Another fair opens at the top of the page, with the focus on its name.
- The picker doesn't list unfinished fairs. A level opens at its first unsolved fair, and the bare
  address at the one last opened in any tab. Any other is reached by its number.
- **Notes are kept in the browser.** One that's killed may lose the last minute's marks.
- **A mark that you can see is saved, or a warning says that it isn't.** The warning stays at the top
  for as long as the tab has unsaved notes on any fair, and you can go on marking. Each mark or change
  of fair tries to save them all again. But if another tab has saved since the failure, or the site's
  data was cleared, this tab saves nothing more until it's reloaded, which loses its unsaved marks.
- If the saved notes can't be read, the page starts afresh, and says so on that visit until you
  dismiss it. The old text is kept under the key "street-fair.unread", if there's room.
- If a tab hasn't yet heard that another changed the same fair's notes, its next mark isn't made. It
  shows the newer notes, and says so.

## The rules

- Each stall is on one cord, and draws a whole number of amps, from 1 to a limit that you're told.
- A fuse carries the running stalls on its own cord and on those beyond it. It blows only when that
  load exceeds its rating.
- The farthest fuses are settled first, and what they cut off doesn't count against nearer ones.
- The setter favors entries that are close to a limit, and adds them until every cord and load is
  determined. It then drops any that its solver can do without.

The brief left some things open, and they were decided this way.

- Every entry says whether anything went dark. Most also say which fuses blew and which stalls went
  dark, since in trials the bare fact was almost never enough to solve a fair an entry at a time.
  On the two rainy levels, some entries give only the bare fact.
- Each entry starts with fresh fuses, and so does each flip of a switch in free play. So the order
  in which stalls are switched on doesn't matter.

### The sums

They come from the cords, the diary and your notes, and never from the answer.

- A running stall's *places* are the cords open on its card that agree with its light in that entry:
  behind a blown fuse if it went dark, and behind none if it stayed lit. It *draws through* a fuse that
  it's behind, unless a farther blown fuse cut it off.
- If a fuse held, the stalls that draw through it from all their places come to at most its rating. If
  it blew, those that draw through it from any of their places come to at least its rating plus one.
- A smudged entry has one sum. Take the fuses that your notes could overload, before any has blown.
  The running stalls that could be behind any of them come to at least their lowest rating plus one.
  The sheet names those fuses, or says "Any fuse" if that's all of them.
- If there's no such fuse, or a stall has no place, the entry has a cross and no sums.
- A sum is *spent* if every choice of open loads satisfies it, *broken* if none does, and otherwise
  *live*. With no stalls, it comes to 0.

### Following the lights

It goes by the cords, the shown entry and your notes, and never by the answer. Free play doesn't have it.

- Each running stall loses the cords that disagree with its light, even those that a pick has passed
  over. Loads, stalls that were off and smudged entries are left alone, and the tool in hand doesn't matter.
- These are ordinary crossings. So one takes back a pick of the same cord, and none takes a card's last
  cord. If you've crossed out every cord that agrees with a stall's light, its card is left as it is,
  since keeping any one of the others would settle it on a wrong cord. The entry has a cross then.
- A press that solves the fair starts free play, which has no Undo, as after any other last mark.
- Its message goes after five seconds, or when it's dismissed. On a narrow screen it may cover the
  shown entry's reason or sums until then.

## What's proved

These are claims in site/src/rules, and hold for any tree of cords and any diary. A *wiring* is a
cord and a load for every stall. It *fits* an entry if it would have done just what the entry says.

- **A fuse blows just when its load exceeds its rating,** leaving out what farther fuses have cut
  off, and that can come out only one way. A stall goes dark just when it's running behind a blown
  fuse, and the stalls that stay lit never overload a cord (grid.stet, diary.stet).
- **Every puzzle has exactly one answer.** Its diary is true of that wiring, and of no other whose
  loads are in range (puzzle.stet). The setter isn't trusted for this. A proved solver checks each
  diary as it's made.
- **Nobody has to guess.** Whatever your notes are, there's a hint until the puzzle is solved. If you've
  ruled out a true cord or load, following the hint opens one again. Otherwise the hint uses one entry
  to cross out something that's still open and isn't true (puzzle.stet, hints.stet). The cards have only
  so many choices, so hints have to end at the answer.
- **A hint erases marks only where you've made a mistake:** among one stall's cords, or its loads.
  It erases the crossings there only if the truth is crossed out (hints.stet).
- **A full set of notes is accepted just when it explains the whole diary** (verdict.stet).
- **A tick means that every wiring which the notes allow fits the entry, and a cross that none
  does.** An entry whose stalls are all filled in gets one or the other (verdict.stet).
- **Every sum is true** of every wiring that the notes allow and that fits its entry, and shows its
  stalls' least and most open amps. An entry has a sum for each fuse, with the right limit, or just one
  if it's smudged. It has none only in the two cases under "The sums" (sums.stet). Which stalls a sum
  counts, and a smudged sum's exact limit, are only tested.
- **A sum is spent just when every choice of open loads satisfies it, and broken just when none
  does.** The sheet has each of the diary's sums that isn't spent, and no other (sums.stet).
- **An entry has a cross just when it has a broken sum, or no sums at all** (verdict.stet). Spent sums
  count as sums here, though they've left the sheet.
- **A meter runs from the least to the most that your notes and the lights allow,** and is no wider.
  If a stall has no place, it goes by the notes alone (verdict.stet). It ignores the fuse's rating, so
  a 10 A fuse that held can read 2–12 A.
- **The facts in every reason are true** however the rest of the notes are filled in, and they
  contradict the entry (clash.stet, verdict.stet, hints.stet). A hint's reason assumes its "If", and a
  cross's total assumes that each stall is on one of its places. A reason is one of these:
  - A stall went dark, and is behind none of the fuses that blew.
  - A stall stayed lit, and is behind one of the fuses given, all of which blew.
  - A fuse held, and carries at least the total given, which is over its rating.
  - A fuse blew, and carries at most the total given, which is within its rating.
  - The entry is smudged, and no fuse blows.
- **The amps that a reason gives its stalls add up to its total.** Each of those stalls was running,
  and its amps are true in the same way as the total (terms.stet, verdict.stet, hints.stet).
- **A cord or load is open just when it isn't crossed out, or passed over by a pick.** It's settled just
  when it's the only one open. Marking a cord changes no load and no other card, and likewise for a
  load. A crossing never takes a card's last cord or last load (notebook.stet).
- **Following the lights never crosses out a stall's true cord,** whatever mistakes your notes have,
  and never takes a card's last cord. It crosses out just the cords described under "Following the
  lights", each once, and takes back any pick of those. No other mark changes, and a second press would
  have nothing to do (lights.stet).
- **Changing one fair's notes changes no other's.** The change is refused if those notes are no longer
  the ones that you saw. A solved fair still counts as solved afterward (progress.stet).
- **The check behind the save warning misses no unsaved mark.** It passes only if what's stored has the
  same marks on every fair that you've marked, and every fair that you've solved. Opening another fair
  isn't enough to fail it (progress.stet). The proof leaves out a fair whose cards you've emptied, as by
  Start over. That the check is run whenever it's needed is only tested.
- A fair's code in a link reads back as the same level and number (levels.stet).
- Free play works out what the answer really does, and the stalls that it begins with blow no fuse
  (free_play.stet).
- Finding a hint or judging an entry always ends, and never panics (hints.stet, verdict.stet).

Two claims are about the page, and rest on Stet's experimental model of a page's state.

- **Start over isn't carried out until you've said yes to a question** (app.stet). What the question
  says, that the keys do nothing meanwhile, and that another tab's marks stop it, are only tested.
- Only the main button starts a drag (scene/dragging.stet).

### Where the proofs stop

- **Totals and meters take the entry's blown fuses as given.** They don't ask which fuses the notes would
  really blow. So "White would have carried at least 6 A" can appear where the notes would blow Red
  first and spare White. That's intended, and the cross is right either way. Meters and a cross's
  total take the lights as given too.
- Until an entry's stalls are all filled in, it can be unmarked even though no wiring fits it, since
  each light and each fuse is tried by itself.
- The claims share the code's definitions of a fuse's load (`load_on`), of being behind a blown fuse
  (`is_cut_off`), of a place (`suits_light`), of what an entry says (`light_of`, `fate_of`), of fitting
  it (`fits`), and of which choices a pick passes over and which are open (`are_rivals`, `is_open`).
  Tests compare loads and places with separate models, and the others with examples worked by hand.
- The proofs end at the values that the rules return. Passing the rules the right notes and entry, and
  drawing or wording the result, is only tested. So are Undo, saving in the browser, and keeping tabs
  in step.

## What's only tested

- That the setter always finds a puzzle, and favors close entries. The tests try a sample. All
  49,995 puzzles have also been set, outside the tests.
- That a number always stands for the same puzzle. The first fair of each level is written out in
  full, with its ratings, stall names and diary, and 25 of each level are held to a checksum.
- The words of each reason, that its total is the closest that the notes give, and that a lit
  stall's reason names no fuse that it couldn't be behind.
- Which stalls and fuses each sum has, and that the last broken sum is a cross's reason. Those are
  compared with a slow model (rules/model.tests), and so are the meters.
- The sheet's order and words, narrowing and folding it, and using it by keyboard. Its labels haven't
  been tried with a real screen reader.
- Follow the lights as a button and a key: its message, when it's disabled, and that it keeps the focus,
  or leaves it on the toolbar if it solves the fair. The message hasn't been tried with a real screen
  reader. Its crossings are also compared with making them one at a time, by the slow model's places.
- That the cards and the toolbar stay put, through each kind of mark and each stage of a hint, in five
  windows and at four scroll positions. That another fair opens at the top.
- Where the focus goes, and that the game's keys never leave it nowhere, from each kind of control at
  five stages of a game. Neither has been tried with a real screen reader.
- That on a narrow screen the shown entry's reason or sums stay in view with the cards, clear of a
  hint and the warning, and hide no control for good. That crowded cards have room at their edges.
- That the easiest hint comes first, that free play begins afresh and with as many stalls as it can,
  and which fair comes next.
- That the cords' words are the tree in the picture and no more, for every shape of tree. They
  haven't been tried with a real screen reader.
- That the warning shows just when a reload would lose notes, in drawn sessions of marks, full
  storage, other tabs and garbled text, and that it hides nothing for good. That notes which can't be
  read are reported once.
- That each diary row is inside its paper and the page doesn't scroll sideways, on every level, at
  widths from 320 px up.
- All that the page draws, says and saves, and Undo. Page tests read back the diary, the cards, the
  meters, the leads and the switches, load notes that were saved earlier, and check that long
  reasons fit a phone and that a hint hides nothing for good.
- High contrast. test/high_contrast.mjs has Chromium emulate forced colors, in the dark theme and the
  light, and reads its screenshots. Words must have a contrast of 4.5, and icons and ruled-out chips 3.
  Disabled buttons and the picture's drawing aren't measured. The three lamps must differ, and match the
  key. Each state in its list, such as shown, broken, picked, running or focused, must visibly change
  its element. Pictures of both themes were also looked at, but no real Windows theme has been tried.

How the animations, the ordinary colors and an unmarked entry look was only checked by eye, in still pictures.

## The code

| In site/src | |
|-|-|
| rules/ | Fuses, the diary, its sums, the solver, the setter and hints. It has no state and no views. |
| game.stet, hinting.stet, starting_over.stet, commands.stet | The state, and the keys that change it. |
| scrolling.stet, focus.stet | Keep the player's place, on the screen and for the keyboard. |
| scene/ | The SVG picture. |
| panels/ | The diary, the sheet, the cards and the other controls. |
| cast.stet, wording.stet | Names and sentences. |

A change to the setter, the solver, the levels or the cast can change which puzzle a number stands
for, and so spoil saved notes and links. links.tests is there to catch that.

Of Stet's own parts, it uses the look, data_table, dialog, toasts, tooltips, shortcuts, icons and
undo. It leaves out sortable, since dragging a lead joins two points in a picture and puts no list in
order, and zoomable, since the picture is redrawn to fit the window and a drag there moves a lead.
The warning about unsaved notes is the look's alert and not a toast, since a toast can be dismissed.
The sheet is a list and not a data_table, since its order is fixed and each sum is one button whose
words wrap, with no columns to sort or pages to turn.
