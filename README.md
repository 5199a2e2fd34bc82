# What Tripped the Street Fair

This is a logic puzzle that you play in a web page. A whole street fair runs from one socket through
a tree of extension cords, and its fuses have been blowing all evening. From the warden's diary, you
work out which cord each stall is on and how many amps it draws. Then you can switch the stalls on
yourself, and watch the bulbs fail.

It's written in Stet, whose pages are experimental. To start it, run this command in the project's
folder, and open http://127.0.0.1:8080 in a browser.

    stet run --watch

## The puzzle's rules

- Each cord has a fuse with a rating in amps. You can see the ratings, and how the cords are joined.
- Each stall is on one cord, and draws a whole number of amps, from 1 to a limit that you're told.
  That number is its *load*. The cords and loads of the stalls are what you have to find.
- A stall is *behind* each fuse between it and the socket. A fuse carries the running stalls that are
  behind it, and blows only when their load exceeds its rating. Those stalls then go dark.
- The farthest fuses are settled first, and what they cut off doesn't count against nearer ones.
- Each entry in the diary says which stalls were running, and whether anything went dark. Most also
  say which fuses blew and which stalls went dark. On the two rainy levels, some entries are
  *smudged*, and say only that something went dark.
- Each entry starts with fresh fuses, and so does each flip of a switch once you've solved the fair.
  So the order in which stalls are switched on doesn't matter.

## Your first fair

This solves Village Green No. 1, starting from empty cards.

1. Open http://127.0.0.1:8080/?fair=green-1. The picture shows a White cord with a 5 A fuse in the
   socket, and a Red cord with a 4 A fuse plugged into White. Each of the four stalls has a card,
   with a button for each cord and for each load from 1 to 4 A. The marks that you make on the cards
   are your *notes*.
2. The picture is replaying the diary's entry for 6:25, when all four stalls were running. Red blew,
   and only Burger and Ramen went dark, so those two are on Red and the others aren't. Click **Red**
   on Burger's and Ramen's cards, and **White** on Arcade's and Magic's.
3. Look at the sheet called **The sums**, which says what each entry means in amps. Without the range
   of loads that follows each name, it reads like this.

       6:00 White: Arcade + Ramen ≥ 6
       6:25 White: Arcade + Magic ≤ 5
       6:25 Red: Burger + Ramen ≥ 5
       6:45 White: Magic + Ramen ≤ 5
       7:00 White: Burger + Magic ≥ 6

4. Burger draws at most 4 A, so the sum for 7:00 needs at least 2 A from Magic. Right-click **1** on
   Magic's card to cross it out. On a touch screen, choose **Cross out**, tap it, and go back to **Pick**.
5. Arcade and Ramen each come to at most 5 A with Magic, so neither draws more than 3 A. At 6:00
   they came to at least 6 A, so each draws exactly 3 A. Click **3** on both cards. The entry for
   6:00 gets a tick in the diary, and its sum leaves the sheet.
6. To see what a mistake looks like, click **3** on Magic's card. The entries for 6:25 and 6:45 get
   crosses, and the caption over the picture says that White "would have carried at least 6 A
   (Arcade’s 3 and Magic’s 3), but its 5 A fuse held." Click **2** in its place, and the crosses go.
7. The sum for 7:00 now needs 4 A from Burger, so click **4** on its card. The caption says
   "Solved! 2 of 4 lit. Every fuse is holding."
8. You're now in *free play*, where the cards have become switches. Click **Everything on**. The
   caption says "Solved! 2 of 4 lit. Red blew, and Burger and Ramen went dark." Red went first, so
   White is left with just 5 A, and holds. Click **Next fair** when you want another.

## Playing

### Marking the cards

- Click a cord or a load to pick it, and click it again to take the pick back. With a mouse, you can
  also pick a cord by dragging a stall to that cord's fuse box.
- Right-click a choice, or use Cross out, to rule it out. A crossing takes back a pick of the same
  choice, and never takes a card's last cord or last load.
- A choice is *open* unless it's crossed out, or passed over by a pick of another.
- Undo and Redo go a step at a time. Their steps are lost on a reload, a change of fair or another
  tab's mark on the same fair, and if you mark before this tab has heard of another's save.
- The mark that solves a fair starts free play, which has no Undo.
- Start over empties the cards, as a step that can be undone. It asks first, and the game's keys do
  nothing while it's asking. If another tab has changed the notes meanwhile, agreeing is refused, with
  a message.
- The game's keys are listed on the page, under Shortcuts.

### The sums

The sums come from the cords, the diary and your notes, and never from the answer.

- A running stall's *places* are the cords open on its card that agree with its light in that entry:
  behind a blown fuse if it went dark, and behind none if it stayed lit. It *draws through* a fuse that
  it's behind, unless a farther blown fuse cut it off.
- If a fuse held, the stalls that draw through it from all their places come to at most its rating. If
  it blew, those that draw through it from any of their places come to at least its rating plus one.
- A smudged entry has one sum. Take the fuses that your notes could overload, before any has blown.
  The running stalls that could be behind any of them come to at least their lowest rating plus one.
  The sheet names those fuses, or says "Any fuse" if that's all of them.
- If there's no such fuse, or a stall has no place, the entry has no sums.
- A sum is *spent* if every choice of open loads satisfies it, *broken* if none does, and otherwise
  *live*. With no stalls, it comes to 0.
- The sheet lists the whole diary's live and broken sums, by time and then by cord. You can narrow it
  to one stall until you change fair, or fold it away, which lasts across fairs and reloads. Free
  play has no sheet.

### Replaying an entry

Click an entry in the diary, or one of its sums, to replay it in the picture. Each fuse has a meter,
which shows what your notes allow it to have carried, counting each stall only on its places. If a
stall has no place, the meters ignore the lights, and a smudged entry's meters show the loads before
any fuse blew. The caption says which of these you're seeing. A meter ignores its fuse's rating, so a
10 A fuse that held can read 2–12 A.

### Ticks, crosses and reasons

- An entry gets a tick when your notes fit it. It gets a cross, with the reason, when it has a broken
  sum or no sums at all. Of several broken sums, the last listed is the reason.
- A cross always has its reason, and each light and each fuse is tried by itself. So until all of an
  entry's stalls are filled in, it may stay unmarked even though nothing can fit it.
- A reason about a stall's light compares its cord with the fuses that the entry says blew. If the
  stall went dark, it names them all, and the stall would be behind none. If it stayed lit, it names
  the one that the stall would be behind.
- A reason about a fuse gives a *total*, with the stalls that it counts and the amps of each.
- Totals and meters take the entry's blown fuses as given, and don't ask which fuses your notes would
  really blow. So "White would have carried at least 6 A" can appear where your notes would blow Red
  first and spare White. That's intended, and the cross is right either way.
- A cross's total also takes the lights as given, and says so. A hint's total doesn't, so it may count
  a stall that the sheet leaves out.

### Hints

Get a hint first says where to look, and spells out the reason if you ask again. If it finds a mistake,
Erase it takes back a wrong pick. If the truth is crossed out, it clears that stall's cords or its
loads, so as not to give the answer away.

### Following the lights

Follow the lights, or the L key, does the chore in step 2 above by crossing cords out. It goes by the
cords, the shown entry and your notes, and never by the answer. Free play doesn't have it.

- Each running stall loses the cords that disagree with its light, even those that a pick has passed
  over. Loads, stalls that were off and smudged entries are left alone, and the tool in hand doesn't matter.
- These are ordinary crossings, and together they're one step for Undo. The button is disabled when
  there are none to make.
- If you've crossed out every cord that agrees with a stall's light, its card is left as it is, since
  keeping any one of the others would settle it on a wrong cord. The entry has a cross then.
- A message says how many cords were crossed out, and goes after five seconds or when it's dismissed.
  On a narrow screen it may cover the shown entry's reason or sums until then.

### Choosing a fair

- Click the fair's name to open the picker. There are five levels, each numbered from 1 to 9999. The
  address names the fair, so you can send it to a friend.
- The picker doesn't list unfinished fairs. A level opens at its first unsolved fair, and the bare
  address at the one last opened in any tab. Any other is reached by its number.
- The small levels soon repeat, apart from the stalls' names and order. Village Green has 16 different
  answers, and Market Street has 286. Next fair doesn't skip repeats.
- Another fair opens at the top of the page, with the focus on its name.

### Saving

- Your notes are kept in the browser. A browser that's killed may lose the last minute's marks.
- A mark that you can see is saved, or a warning says that it isn't. The warning stays at the top for
  as long as the tab has unsaved notes on any fair, and you can go on marking. Each mark or change of
  fair tries to save them all again.
- If another tab has saved since the failure, or the site's data was cleared, this tab saves nothing
  more until it's reloaded, which loses its unsaved marks. Merely opening another tab counts as that
  tab's save.
- If a tab hasn't yet heard that another changed the same fair's notes, its next mark isn't made. It
  shows the newer notes, and says so.
- If the saved notes can't be read, the page starts afresh, and says so on that visit until you
  dismiss it. The old text is kept under the key "street-fair.unread", if there's room.

### Screens and keyboards

- **The cards and the toolbar stay put** through any mark, Undo, Redo or hint, wherever the page is
  scrolled to. So the page may keep some blank space at its end, the scroll bar is always there, and a
  reason that outgrows the caption makes the picture a little shorter. Solving the fair may move them,
  and so may the save warning.
- **On a narrow screen** the sheet comes after the cards. While the cards are in view, so is the shown
  entry's reason, if it has a cross. Otherwise its sums are, unless the sheet is folded away. Narrowing
  the sheet doesn't narrow those.
- **The keyboard keeps its place.** A hint that closes gives the focus back to where it was, or to Get a
  hint if that's gone or it was nowhere. A button that becomes disabled keeps it. The sheet takes it from
  a sum that leaves. Otherwise the toolbar takes it, if what had it is gone, or if one of the game's keys
  is pressed while nothing has it. None of that scrolls the page.
- **On a Cyrillic keyboard layout,** L does nothing, and nor does Ctrl+Z. Their buttons still work.
- **A screen reader** gets the tree as a list, The cords, just before the picture. It has each cord's
  name and rating, and what it's plugged into.
- **In high contrast** the page takes the theme's colors, but the picture and the diary's lamps keep
  their own. The shown entry's sums, its running stalls and your answers are in the theme's highlight,
  and only a broken sum has a frame.

## What's proved and what's tested

In brief, the puzzle's logic is proved. Fuses blow as the rules say, every puzzle has exactly one
answer, and hints can always reach it. The ticks, crosses, sums, meters and reasons that the rules
work out are true of your notes.

The page around that logic is only tested, apart from two small claims. That includes all that it
draws and says, Undo, saving, scrolling and the focus. It's also only tested that a puzzle can be
found for each number.

### What's proved

These are claims in site/src/rules, and hold for any tree of cords and any diary. A *wiring* is a
cord and a load for every stall. It *fits* an entry if it would have done just what the entry says.

- **A fuse blows just when its load exceeds its rating,** leaving out what farther fuses have cut
  off, and that can come out only one way. A stall goes dark just when it's running behind a blown
  fuse, and the stalls that stay lit never overload a cord (grid.stet, diary.stet).
- **Every puzzle has exactly one answer.** Its diary is true of that wiring, and of no other whose
  loads are in range (puzzle.stet). The setter, which makes up the puzzles, isn't trusted for this. A
  proved solver checks each diary as it's made (solver.stet).
- **Nobody has to guess.** Whatever your notes are, there's a hint until the puzzle is solved. If you've
  ruled out a true cord or load, following the hint opens one again. Otherwise the hint uses one entry
  to cross out something that's still open and isn't true (puzzle.stet, hints.stet). The cards have only
  so many choices, so hints have to end at the answer.
- **A hint erases marks only where you've made a mistake,** among one stall's cords or its loads.
  It erases the crossings there only if the truth is crossed out (hints.stet).
- **A full set of notes is accepted just when it explains the whole diary** (verdict.stet).
- **A tick means that every wiring which the notes allow fits the entry, and a cross that none
  does.** An entry whose stalls are all filled in gets one or the other (verdict.stet).
- **Every sum is true** of every wiring that the notes allow and that fits its entry, and shows its
  stalls' least and most open amps. An entry has a sum for each fuse, with the right limit, or just one
  if it's smudged. It has none only in the two cases under "The sums" (sums.stet).
- **A sum is spent just when every choice of open loads satisfies it, and broken just when none
  does.** The sheet has each of the diary's sums that isn't spent, and no other (sums.stet).
- **An entry has a cross just when it has a broken sum, or no sums at all** (verdict.stet). Spent sums
  count as sums here, though they've left the sheet.
- **A meter runs from the least to the most that your notes and the lights allow,** and is no wider.
  If a stall has no place, it goes by the notes alone (verdict.stet, totals.stet).
- **The facts in every reason are true** however the rest of the notes are filled in, and they
  contradict the entry (clash.stet, verdict.stet, hints.stet). A hint's reason assumes its "If". Totals
  and meters assume what "Ticks, crosses and reasons" says that they do. A reason is one of these:
  - A stall went dark, and is behind none of the fuses that blew.
  - A stall stayed lit, and is behind one of the fuses given, all of which blew.
  - A fuse held, and carries at least the total given, which is over its rating.
  - A fuse blew, and carries at most the total given, which is within its rating.
  - The entry is smudged, and no fuse blows.
- **The amps that a reason gives its stalls add up to its total.** Each of those stalls was running,
  and its amps are true in the same way as the total (shares.stet, verdict.stet, hints.stet).
- **A cord or load is open just when it's neither crossed out nor passed over by a pick.** It's settled
  just when it's the only one open. Marking a cord changes no load and no other card, and likewise for a
  load. A crossing never takes a card's last cord or last load (notebook.stet).
- **Following the lights never crosses out a stall's true cord,** whatever mistakes your notes have,
  and never takes a card's last cord. It crosses out just the cords described under "Following the
  lights", each once, and takes back any pick of those. No other mark changes, and a second press would
  have nothing to do (lights.stet).
- **Changing one fair's notes changes no other's.** The change is refused if those notes are no longer
  the ones that you saw. A solved fair still counts as solved afterward (progress.stet).
- **The check behind the save warning misses no unsaved mark.** It passes only if what's stored has the
  same marks on every fair that you've marked, and every fair that you've solved. Opening another fair
  isn't enough to fail it (progress.stet). The proof leaves out a fair whose cards you've emptied, as by
  Start over.
- A fair's code in a link reads back as the same level and number (levels.stet).
- Free play works out what the answer really does, and the stalls that it begins with blow no fuse
  (free_play.stet).
- Finding a hint or judging an entry always ends, and never panics (hints.stet, verdict.stet).

Two claims are about the page, and rest on Stet's experimental model of a page's state.

- **Start over isn't carried out until you've said yes to a question** (site/src/app.stet).
- Only the main button starts a drag (site/src/scene/dragging.stet).

The claims share the code's definitions of a fuse's load (`load_on`), of being behind a blown fuse
(`is_cut_off`), of a place (`suits_light`), of what an entry says (`light_of`, `fate_of`), of fitting
it (`fits`), and of which choices a pick passes over and which are open (`are_rivals`, `is_open`).
Tests compare loads and places with separate models, and the others with examples worked by hand.

### What's only tested

The proofs end at the values that the rules return. Passing the rules the right notes and entry is only
tested, and so is all of the following.

- **The setter** always finds a puzzle, and favors close entries. The tests try a sample. All 49,995
  puzzles have also been set, outside the tests.
- **A number always stands for the same puzzle.** The first fair of each level is written out in full,
  with its ratings, stall names and diary, and 25 of each level are held to a checksum.
- **A reason** has the right words, and its total is the closest that the notes give. A lit stall's
  reason names no fuse that it couldn't be behind. The easiest hint comes first.
- **Each sum** has the right stalls and fuses, a smudged sum has its exact limit, and the last broken sum
  is a cross's reason. Those are compared with a slow model (rules/model.tests), and so are the meters.
- **The sheet** has the right order and words, and can be narrowed, folded and used by keyboard.
- **Follow the lights** works as a button and as a key, has the right message, and is disabled when it
  should be. Its crossings are also compared with making them one at a time, by the slow model's places.
- **Start over** asks the right question, shuts out the keys meanwhile, and is stopped by another tab's marks.
- **Free play** begins afresh and with as many stalls as it can, and the right fair comes next.
- **Undo, saving and keeping tabs in step** work as described, and notes that were saved earlier still
  load. The warning shows just when a reload would lose notes, in generated sessions of marks, full
  storage, other tabs and garbled text. Notes that can't be read are reported once.
- **The page draws and says the right things.** Tests read back the diary, the cards, the meters, the
  leads and the switches, and play "Your first fair" step by step. The list of cords is the tree in the
  picture and no more, for every shape of tree.
- **The cards and the toolbar stay put** through each kind of mark and each stage of a hint, in five
  windows and at four scroll positions. Another fair opens at the top.
- **The focus goes where it should,** and the game's keys never leave it nowhere. That's tried from each
  kind of control, at five stages of a game.
- **The page fits its window.** Each diary row is inside its paper and the page doesn't scroll sideways,
  on every level, at widths from 320 px up. Long reasons fit a phone, and crowded cards have room at
  their edges. On a narrow screen, the shown entry's reason or sums stay in view with the cards, clear of
  a hint and the warning. None of those three hides anything for good.
- **High contrast can be read.** test/high_contrast.mjs has Chromium emulate forced colors, in the dark
  theme and the light, and reads its screenshots. Words must have a contrast of 4.5, and icons and
  ruled-out chips 3. Disabled buttons and the picture's drawing aren't measured. The three lamps must
  differ, and match the key. Each state in its list, such as shown, broken, picked, running or focused,
  must visibly change its element.

### What's neither

The page has been tried only in Chromium, and never with a real screen reader or a real Windows
contrast theme. The animations, the ordinary colors, the two contrast themes and the look of an unmarked
entry were checked by eye, in still pictures.

## Working on the code

    stet test --scripts  # runs the tests, some of which need Chromium
    stet prove           # proves the claims
    stet release         # writes the site to site/dist

| In site/src | What it has |
|-|-|
| rules/ | The puzzle's logic and its claims, with no state and no views. |
| rules/grid.stet, diary.stet, options.stet | The basic words: cords and fuses, an entry, and a stall's choices and options. Start here. |
| rules/totals.stet, clash.stet, shares.stet, places.stet, sums.stet | What one entry says about some notes. |
| rules/solver.stet, puzzle.stet, setter.stet, levels.stet | How a puzzle is made and checked. |
| rules/notebook.stet, verdict.stet, hints.stet, lights.stet, free_play.stet, progress.stet | What the player does, and what's kept of it. |
| app.stet | The page, which puts the panels together. |
| game.stet | The fair that's open, and how the notes on it stand. |
| saving.stet | Storage, the save warning's check, and starting afresh from text that can't be read. |
| writing.stet | Every change to the notes, with Undo and Redo. |
| marking.stet, hinting.stet, starting_over.stet | The tools and Follow the lights, the hint that's showing, and Start over's question. |
| replay.stet, switches.stet, sheet.stet | The shown entry, free play, and the sheet's narrowing and folding. |
| commands.stet | The game's keys. |
| scrolling.stet, focus.stet | The player's place, on the screen and for the keyboard. |
| room.stet | The room that app.css leaves for the picture. The two have to change together. |
| scene/ | The SVG picture, and dragging in it. |
| panels/ | The diary, the sheet, the cards and the other controls. |
| cast.stet, wording.stet | Names and sentences. |

A rule's tests are in the .tests file beside the code or the panel that carries it out. The page tests
share playing.tests, and the rules' tests share rules/helpers.tests. following.tests has Follow the
lights, and first_fair.tests has this page's example.

The setter favors entries that are close to a limit, and adds them until every cord and load is
determined. It then drops any that its solver can do without. A change to the setter, the solver, the
levels or the cast can change which puzzle a number stands for, and so spoil saved notes and links.
links.tests is there to catch that.

SPEC.md left open how much an entry tells, and whether the fuses are renewed. Most entries name the
fuses and the dark stalls because, in trials, the bare fact that something went dark was almost never
enough to solve a fair an entry at a time.

Of Stet's own parts, the page uses the look, data_table, dialog, toasts, tooltips, shortcuts, icons and
undo. It leaves out sortable, since dragging a lead joins two points in a picture and puts no list in
order, and zoomable, since the picture is redrawn to fit the window and a drag there moves a lead.
The warning about unsaved notes is the look's alert and not a toast, since a toast can be dismissed.
The sheet is a list and not a data_table, since its order is fixed and each sum is one button whose
words wrap, with no columns to sort or pages to turn.
