// The rules' basic words for what a player has worked out: a choice, a stall's options, and notes.
import json { Json }
import ./grid { Amps, Grid, Plug }
import ./numbers { is_rising }

// One thing that might be true of a stall.
pub type Choice = cord(Int) | load(Amps)
pub Choice is Json

pub fn is_true_of(choice: Choice, plug: Plug) -> Bool {
  match choice {
    :cord(cord) => plug.cord == cord
    :load(load) => plug.load == load
  }
}

// What hasn't been ruled out for one stall. A list of these, one for each stall, is called notes.
pub data Options { cords: List<Int>, loads: List<Amps> }

// Whether the notes leave this wiring open.
pub spec fn allows(notes: [Options], wiring: [Plug]) -> Bool {
  notes.size == wiring.size and every stall, plug in wiring {
    notes[stall].cords.has(plug.cord) and notes[stall].loads.has(plug.load)
  }
}

// Whether every stall still has a cord and a load.
pub spec fn has_answers(notes: [Options]) -> Bool {
  every options in notes { options.cords.size > 0 and options.loads.size > 0 }
}

// Whether no cord or load is listed twice, so that a list of one means that it's settled.
pub spec fn has_no_repeats(notes: [Options]) -> Bool {
  every options in notes { is_rising(options.cords) and is_rising(options.loads) }
}

pub spec fn Options.is_within(self, wider: Options) -> Bool {
  @cords.all(cord => wider.cords.has(cord)) and @loads.all(load => wider.loads.has(load))
}

// Whether these notes have ruled out all that the wider ones have.
pub spec fn are_within(notes: [Options], wider: [Options]) -> Bool {
  notes.size == wider.size and every stall, options in notes { options.is_within(wider[stall]) }
}

// Whether the notes leave just one cord and one load for each of these stalls.
pub spec fn are_filled_in(notes: [Options], stalls: [Int]) -> Bool {
  every stall in stalls {
    0 <= stall < notes.size and notes[stall].cords.size == 1 and notes[stall].loads.size == 1
  }
}

// Returns the plug that the options come down to, if there's just one.
pub fn only_plug(options: Options) -> Plug? {
  ([cord], [load]) = (options.cords[..], options.loads[..]) else return none
  Plug { cord, load }
}

// Returns the wiring that the notes come down to, if there's just one.
pub fn only_wiring(notes: [Options]) -> List<Plug>? {
  claim (result is none) == notes.any(options => only_plug(options) is none)
  claim if result is some(only) {
    allows(notes, only) and every wiring: List<Plug> {
      if allows(notes, wiring) { wiring == only }
    }
  }

  var wiring = List<Plug>()
  for options in notes { wiring.push(try only_plug(options)) }

  wiring
}

// Whether a stall draws through `fuse` from all of its cords.
pub fn Options.must_reach(self, grid: Grid, fuse: Int, blown: [Int]) -> Bool {
  @cords.all(cord => grid.reaches(cord, fuse, blown))
}

// Whether it does from any of them.
pub fn Options.may_reach(self, grid: Grid, fuse: Int, blown: [Int]) -> Bool {
  @cords.any(cord => grid.reaches(cord, fuse, blown))
}

// What a stall is sure to add to the load on `fuse`.
pub fn Options.least_share(self, grid: Grid, fuse: Int, blown: [Int]) -> Amps {
  if @must_reach(grid, fuse, blown) { @loads.min() else 0 } else { 0 }
}

// The most that it could add.
pub fn Options.most_share(self, grid: Grid, fuse: Int, blown: [Int]) -> Amps {
  if @may_reach(grid, fuse, blown) { @loads.max() else 0 } else { 0 }
}
