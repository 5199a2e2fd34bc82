// The moment that the picture shows, which is an entry of the diary until the fair is solved.
import ./game
import ./rules/diary { Entry }
import ./switches

// Until an entry is chosen, the most eventful is shown.
var chosen_entry: Int? = none
pub live shown_entry = @chosen_entry else most_eventful(game.puzzle.diary)

pub live moment = if game.is_solved { switches.moment } else { game.puzzle.diary[@shown_entry] }

task drop_stale_entry {
  restart on game.ticket

  @chosen_entry = none
}

// In free play, this sets the switches as they were then.
pub fn show_entry(entry: Int) {
  @chosen_entry = entry
  if game.is_solved { switches.switch_on(game.puzzle.diary[entry].running) }
}

pub fn is_showing(entry: Int) -> Bool {
  if game.is_solved {
    game.puzzle.diary[entry].running == @moment.running
  } else {
    entry == @shown_entry
  }
}

// Steps through the diary, and wraps around at its ends.
pub fn turn_page(step: Int) {
  show_entry((@shown_entry + step).floor_mod(game.puzzle.diary.size))
}

fn most_eventful(entries: [Entry]) -> Int {
  found = entries.find_max_by(entry => {
    lights = entry.running.map(stall => entry.light_of(stall))
    (lights.has(:lit), lights.has(:dark), lights.count(light => light == :lit))
  })

  found else panic("the diary is empty")
}
