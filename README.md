# What Tripped the Street Fair

A logic puzzle in a web page. A whole street fair runs from one socket through a tree of extension
cords, and its fuses have been blowing all evening. From the warden's diary, work out which cord
each stall is on and how many amps it draws. Then switch the stalls on yourself, and watch the bulbs
fail.

It's written in Stet, whose pages are experimental. It has been tried only in Chromium.

    stet run --watch    # serves it at http://127.0.0.1:8080
    stet test           # runs the tests, some of which need Chromium
    stet prove          # proves the claims
    stet release        # writes the site to site/dist

## How to play

- **Click a diary entry** to replay it. Each fuse's meter shows what your notes allow it to have
  carried. A smudged entry's meters show the loads before any fuse blew, and its caption says so.
- **Pick a cord and a load** on each stall's card, or drag a stall to a fuse box with a mouse.
  Right-click, or use Cross out, to rule something out.
- An entry gets a tick when your notes fit it, and a cross, with the reason, when they can't.
- **A hint** first says where to look, and spells out the reason if you ask again.
- A reason about a stall's light compares its cord with the fuses that the entry says blew. If the
  stall went dark, it names them all, and the stall would be behind none. If it stayed lit, it names
  the one that the stall would be behind. A stall is behind each fuse between it and the socket.
- There are five levels, each numbered from 1 to 9999. The smallest has few fairs that really differ.
  The address names the fair, so it can be sent to a friend. Notes are kept in the browser.

## The rules

- Each stall is on one cord, and draws a whole number of amps, from 1 to a limit that you're told.
- A fuse carries the running stalls on its own cord and on those beyond it. It blows only when that
  load exceeds its rating.
- The farthest fuses are settled first, and what they cut off doesn't count against nearer ones.
- The setter favors entries that are close to a limit, and adds them until every cord and load is
  determined. It then drops any that its solver can do without.

The brief left some things open, and they were decided this way.

- Every entry says whether anything went dark. Most also say which fuses blew and which stalls went
  dark, since in trials the bare fact was almost never enough to solve a fair an entry at a time.
  On the two rainy levels, some entries give only the bare fact.
- Each entry starts with fresh fuses, and so does each flip of a switch in free play. So the order
  in which stalls are switched on doesn't matter.

## What's proved

These are claims in site/src/rules, and hold for any tree of cords and any diary.

- **A fuse blows just when its load exceeds its rating,** leaving out what farther fuses have cut
  off. A stall goes dark just when it's running behind a blown fuse, and the stalls that stay lit
  never overload a cord (grid.stet, diary.stet).
- **Every puzzle has exactly one answer.** Its diary is true of that wiring, and of no other whose
  loads are in range (puzzle.stet). The setter isn't trusted for this. A proved solver checks each
  diary as it's made.
- **A full set of notes is accepted just when it explains the whole diary** (verdict.stet).
- **Notes that still allow the answer never get a cross,** and the range on a meter includes the load
  of every wiring that the notes allow, given the fuses that the entry says blew (verdict.stet).
- **A hint never rules out the truth,** and reports a mistake just when there is one (hints.stet).
- **The facts in a reason about a stall's light are true** of every wiring that the notes, with any
  cord that a hint supposes, allow. Either the stall went dark, and is behind none of the fuses that
  blew, or it stayed lit, and is behind one of the fuses given, all of which blew (verdict.stet,
  hints.stet). Putting those facts into words is only tested.

## What's only tested

- That the setter always finds a puzzle, favors close entries, and gives the same puzzle for the
  same number.
- That the hints always have a next step, so that nobody has to guess. The tests try a sample. All
  49,995 puzzles were also set and solved by hints once, outside the tests.
- That an entry whose stalls are all filled in gets a tick just when it fits, and that the meters'
  ranges are no wider than the notes make them.
- The words of each reason, the reasons that are about loads, and that a lit stall's reason names no
  fuse that it couldn't be behind.
- Turning marks in the notebook into notes.
- All that the page draws, says and saves. Page tests read back the diary, the meters, the leads and
  the switches, and check that long reasons fit a phone.

How the animations look was only checked by eye, in still pictures.

## The code

| In site/src | |
|-|-|
| rules/ | Fuses, the diary, the solver, the setter and hints. It has no state and no views. |
| game.stet, hinting.stet, commands.stet | The state, and the keys that change it. |
| scene/ | The SVG picture. |
| panels/ | The diary, the cards and the other controls. |
| cast.stet, wording.stet | Names and sentences. |

A change to the setter or the levels changes which puzzle a number stands for, and so spoils saved
notes and links. A test pins the first puzzle of each level, to catch that.

Of Stet's own parts, it uses the look, data_table, dialog, toasts, tooltips, shortcuts, icons and
undo. It leaves out sortable, since dragging a lead joins two points in a picture and puts no list in
order, and zoomable, since the picture is redrawn to fit the window and a drag there moves a lead.
