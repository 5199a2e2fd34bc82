// A puzzle, which can't be made unless its diary determines every cord and every load.
import ./diary { Entry }
import ./grid { Amps, Grid, Plug }
import ./numbers { below, is_rising }
import ./options { Choice, Options, allows, are_within, only_wiring }
import ./solver { is_dead_end }

// What the player is told, apart from the diary. Each stall draws from 1 A to `max_load`.
pub data Fair { grid: Grid, stall_count: Size, max_load: Amps }

// Whether the fair could be wired this way, going by nothing but the rules of the game.
pub spec fn Fair.could_have(self, wiring: [Plug]) -> Bool {
  wiring.size == @stall_count and every plug in wiring {
    0 <= plug.cord < @grid.cords.size and 1 <= plug.load <= @max_load
  }
}

// Whether a stall's card has this choice on it.
pub spec fn Fair.offers(self, choice: Choice) -> Bool {
  match choice {
    :cord(cord) => 0 <= cord < @grid.cords.size
    :load(load) => 1 <= load <= @max_load
  }
}

pub fn Fair.cords(self) -> List<Int> {
  claim every cord: Int { result.has(cord) == (0 <= cord < @grid.cords.size) }

  below(@grid.cords.size)
}

pub fn Fair.loads(self) -> List<Amps> {
  claim every load: Amps { result.has(load) == (1 <= load <= @max_load) }
  claim is_rising(result)

  var loads = List<Amps>()
  for at in 0..@max_load { loads.push(Amps(at + 1)) }

  loads
}

// Whether these notes have only what's on the stalls' cards.
pub spec fn Fair.could_note(self, notes: [Options]) -> Bool {
  notes.size == @stall_count and every options in notes {
    options.cords.all(cord => @offers(:cord(cord)))
      and options.loads.all(load => @offers(:load(load)))
  }
}

// The notes of someone who hasn't read the diary yet.
pub fn Fair.blank_notes(self) -> List<Options> {
  claim result.size == @stall_count
  claim every wiring: List<Plug> { allows(result, wiring) == @could_have(wiring) }
  claim every notes: List<Options> {
    if @could_note(notes) { are_within(notes, result) }
  }

  List.filled(@stall_count, Options { cords: @cords(), loads: @loads() })
}

pub spec fn Fair.is_explained_by(self, diary: [Entry], wiring: [Plug]) -> Bool {
  @could_have(wiring) and every entry in diary { entry.fits(@grid, wiring) }
}

pub type Puzzle {
  pub readonly fair: Fair,
  pub readonly diary: List<Entry>,
  pub readonly answer: List<Plug>,
}
  // The diary tells the truth about the answer.
  claim @fair.is_explained_by(@diary, @answer)
  // No other wiring explains the diary.
  claim every wiring: List<Plug> {
    if @fair.is_explained_by(@diary, wiring) { wiring == @answer }
  }
  // Nobody has to guess. The diary has more to tell until nothing is left but the answer.
  claim every notes: List<Options> {
    if @fair.could_note(notes) and is_dead_end(@fair.grid, notes, @diary) {
      leave_only(notes, @answer)
    }
  }

pub spec fn leave_only(notes: [Options], wiring: [Plug]) -> Bool {
  notes.size == wiring.size and every stall, plug in wiring {
    notes[stall].cords.all(cord => cord == plug.cord)
      and notes[stall].loads.all(load => load == plug.load)
  }
}

// Returns none unless the solver can work out the whole wiring from the diary.
pub fn Puzzle.of(fair: Fair, diary: [Entry]) -> Puzzle? {
  claim if result is some(puzzle) { puzzle.fair == fair and puzzle.diary == diary }

  if not diary.all(entry => entry.is_about(fair.stall_count)) { return none }
  var notes = fair.blank_notes()
  solver.deduce(fair.grid, edit notes, diary)
  answer = try only_wiring(notes)
  if not diary.all(entry => entry.fits(fair.grid, answer)) { return none }
  Puzzle { fair, diary, answer }
}
