// The ways in which the player marks the cards.
import widgets/toasts
import ./game
import ./replay
import ./rules/lights
import ./rules/notebook { Mark }
import ./wording
import ./writing

// What a plain click in the notebook does.
pub type Tool = pick | cross
pub var tool = Tool.pick

pub fn use_tool(chosen: Tool) { @tool = chosen }

pub fn pick(mark: Mark) {
  var changed = copy game.book
  changed.toggle_pick(mark)
  writing.write(changed)
}

pub fn plug_in(stall: Int, cord: Int) {
  mark = Mark { stall, choice: :cord(cord) }
  if not game.book.picked.has(mark) { pick(mark) }
}

pub fn cross(mark: Mark) {
  var changed = copy game.book
  if changed.toggle_cross(game.puzzle.fair, mark) {
    writing.write(changed)
  } else {
    toasts.show("That’s the last one left, and one of them has to be right.")
  }
}

// The cords that Follow the lights would cross out.
pub live against_lights =
  lights.crossings(game.puzzle.fair, game.book, game.puzzle.diary[replay.shown_entry])

pub fn follow_lights() {
  count = @against_lights.size
  changed =
    lights.with_crossings(game.puzzle.fair, game.book, game.puzzle.diary[replay.shown_entry])
  if writing.write(changed) {
    toasts.show(wording.crossed_by_lights(replay.shown_entry, count))
  }
}
