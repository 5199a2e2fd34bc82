// The state of the game that's being played.
import widgets/toasts
import ./rules/verdict
import ./cast
import ./rules/diary { Entry }
import ./rules/levels { Ticket }
import ./rules/notebook { Mark, Notebook }
import ./rules/setter

pub var ticket = Ticket { level: :green, number: 1 }
pub live puzzle = setter.set_puzzle(@ticket)
pub live trades = cast.trades_at(@ticket)

pub var book = Notebook {}
pub live notes = @book.notes(@puzzle.fair)
pub live verdicts = List.filled_by(@puzzle.diary.size, at => verdict.judge(@puzzle, @notes, at))

// What a plain click in the notebook does.
pub type Tool = pick | cross
pub var tool = Tool.pick

pub fn use_tool(chosen: Tool) { @tool = chosen }

pub fn pick(mark: Mark) { @book.toggle_pick(mark) }

pub fn cross(mark: Mark) {
  if not @book.toggle_cross(@puzzle.fair, mark) {
    toasts.show("That’s the last one left, and one of them has to be right.")
  }
}

// The diary entry that the picture shows. Until one is chosen, it's the most eventful.
var chosen_entry: Int? = none
pub live shown_entry = @chosen_entry else most_eventful(@puzzle.diary)
pub live moment = @puzzle.diary[@shown_entry]

pub fn show_entry(entry: Int) { @chosen_entry = entry }

// Steps through the diary, and wraps around at its ends.
pub fn turn_page(step: Int) {
  show_entry((@shown_entry + step).floor_mod(@puzzle.diary.size))
}

fn most_eventful(entries: [Entry]) -> Int {
  found = entries.find_max_by(entry => {
    lights = entry.running.map(stall => entry.light_of(stall))
    (lights.has(:lit), lights.has(:dark), lights.count(light => light == :lit))
  })

  found else panic("the diary is empty")
}
