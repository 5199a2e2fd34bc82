// Where an entry's lights put its stalls. A stall's places are those of its open cords that agree
// with its light.
import ./diary { Entry }
import ./grid { Grid, Plug }
import ./options { Options, allows, has_answers }

// A light says nothing about the cord of a stall that was off, or whose entry is smudged.
pub fn suits_light(grid: Grid, entry: Entry, stall: Int, cord: Int) -> Bool {
  match entry.light_of(stall) {
    :dark => grid.is_cut_off(cord, entry.known_blown())
    :lit => not grid.is_cut_off(cord, entry.known_blown())
    :off | :unknown => true
  }
}

// Whether this wiring has just the entry's dark stalls behind the entry's blown fuses.
pub spec fn suits_lights(grid: Grid, entry: Entry, wiring: [Plug]) -> Bool {
  every stall, plug in wiring { suits_light(grid, entry, stall, plug.cord) }
}

// Going by the lights loses no wiring that fits the entry.
pub proof fn a_fit_suits_lights(grid: Grid, entry: Entry, wiring: [Plug]) {
  require entry.fits(grid, wiring)
  claim suits_lights(grid, entry, wiring)
}

pub spec fn have_places(grid: Grid, notes: [Options], entry: Entry) -> Bool {
  every stall in entry.running {
    any cord in notes[stall].cords { suits_light(grid, entry, stall, cord) }
  }
}

// Returns the notes with each stall kept to its places, or none if a running stall has no place.
pub fn on_places(grid: Grid, notes: [Options], entry: Entry) -> List<Options>? {
  require entry.is_about(notes.size)
  claim (result is none) == not have_places(grid, notes, entry)
  claim if result is some(placed) { are_placed(placed, grid, notes, entry) }
  claim if result is some(placed) and has_answers(notes) { has_answers(placed) }
  claim if result is some(placed) {
    every wiring: List<Plug> {
      allows(placed, wiring) == (allows(notes, wiring) and suits_lights(grid, entry, wiring))
    }
  }

  placed = List.filled_by(notes.size, stall => Options {
    cords: notes[stall].cords.filter(cord => suits_light(grid, entry, stall, cord)),
    loads: notes[stall].loads,
  })

  if entry.running.any(stall => placed[stall].cords.is_empty()) { none } else { placed }
}

spec fn are_placed(placed: [Options], grid: Grid, notes: [Options], entry: Entry) -> Bool {
  placed.size == notes.size and every stall, options in notes {
    placed[stall].loads == options.loads
      and placed[stall].cords == options.cords.filter(cord => suits_light(grid, entry, stall, cord))
  }
}
