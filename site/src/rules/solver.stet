// Solves a puzzle as a player would. It takes one entry at a time, supposes each option in turn,
// and crosses out those that clash. It never guesses.
import ./clash { Clash, find_clash, is_closest, is_plausible }
import ./diary { Entry }
import ./grid { Grid, Plug }
import ./options { Choice, Options, allows, are_within, has_answers, is_true_of }

// The notes as they'd be if `choice` were picked for the stall.
pub spec fn supposing(notes: [Options], stall: Int, choice: Choice) -> [Options] {
  notes.with_item_at(stall, match choice {
    :cord(cord) => Options { ..notes[stall], cords: [cord] }
    :load(load) => Options { ..notes[stall], loads: [load] }
  })
}

// Whether the entry is still plausible once `choice` is supposed of the stall.
pub spec fn survives(
  grid: Grid,
  notes: [Options],
  entry: Entry,
  stall: Int,
  choice: Choice,
) -> Bool {
  is_plausible(grid, supposing(notes, stall, choice), entry)
}

// Whether the entry rules out none of a stall's options.
pub spec fn tells_nothing(grid: Grid, notes: [Options], entry: Entry, stall: Int) -> Bool {
  (every cord in notes[stall].cords { survives(grid, notes, entry, stall, :cord(cord)) })
    and every load in notes[stall].loads { survives(grid, notes, entry, stall, :load(load)) }
}

// Whether a player with these notes could get no further, one entry at a time.
pub spec fn is_dead_end(grid: Grid, notes: [Options], diary: [Entry]) -> Bool {
  has_answers(notes) and every entry in diary {
    every stall in entry.running { tells_nothing(grid, notes, entry, stall) }
  }
}

proof fn survives_in_wider(
  grid: Grid,
  notes: [Options],
  wider: [Options],
  entry: Entry,
  stall: Int,
  choice: Choice,
) {
  require 0 <= stall < notes.size and has_answers(notes) and are_within(notes, wider)
  require survives(grid, notes, entry, stall, choice)
  claim survives(grid, wider, entry, stall, choice)

  clash.wider_is_plausible(
    grid,
    supposing(notes, stall, choice),
    supposing(wider, stall, choice),
    entry,
  )
}

// Returns the clash that would follow if `choice` were true of the stall.
pub fn clash_if(grid: Grid, notes: [Options], entry: Entry, stall: Int, choice: Choice) -> Clash? {
  require entry.is_about(notes.size) and 0 <= stall < notes.size
  claim (result is none) == survives(grid, notes, entry, stall, choice)
  claim every wiring: List<Plug> {
    if allows(notes, wiring) and entry.fits(grid, wiring) and is_true_of(choice, wiring[stall]) {
      result is none
    }
  }

  claim if result is some(found) { found.quotes(grid, entry) }
  claim if result is some(found) {
    is_closest(found, grid, supposing(notes, stall, choice), entry)
  }

  claim every wiring: List<Plug> {
    if allows(notes, wiring) and is_true_of(choice, wiring[stall]) and result is some(found) {
      found.describes(grid, entry, wiring)
    }
  }

  var supposed = notes.list()
  match choice {
    :cord(cord) => supposed[stall].cords = [cord]
    :load(load) => supposed[stall].loads = [load]
  }

  find_clash(grid, supposed, entry)
}

// Returns those of a stall's options that the entry doesn't rule out.
pub fn surviving(grid: Grid, notes: [Options], entry: Entry, stall: Int) -> Options {
  require entry.is_about(notes.size) and 0 <= stall < notes.size
  claim every wiring: List<Plug> {
    if allows(notes, wiring) and entry.fits(grid, wiring) {
      result.cords.has(wiring[stall].cord) and result.loads.has(wiring[stall].load)
    }
  }

  claim every cord in result.cords { notes[stall].cords.has(cord) }
  claim every load in result.loads { notes[stall].loads.has(load) }
  claim every stuck: List<Options> {
    if are_within(stuck, notes)
        and has_answers(stuck)
        and tells_nothing(grid, stuck, entry, stall) {
      stuck[stall].is_within(result)
    }
  } by {
    prove every cord in stuck[stall].cords { survives(grid, notes, entry, stall, :cord(cord)) } by {
      survives_in_wider(grid, stuck, notes, entry, stall, :cord(cord))
    }

    // The same goes for the loads.
    prove every load in stuck[stall].loads { survives(grid, notes, entry, stall, :load(load)) } by {
      survives_in_wider(grid, stuck, notes, entry, stall, :load(load))
    }
  }

  var left = copy notes[stall]
  if left.cords.size > 1 {
    left.cords.retain(cord => clash_if(grid, notes, entry, stall, :cord(cord)) is none)
  }

  if left.loads.size > 1 {
    left.loads.retain(load => clash_if(grid, notes, entry, stall, :load(load)) is none)
  }

  left
}

// Crosses out what the entry rules out, and returns whether there was anything.
pub fn narrow(grid: Grid, edit notes: List<Options>, entry: Entry) -> Bool {
  require entry.is_about(notes.size)
  claim notes.size == old notes.size
  claim every wiring: List<Plug> {
    if allows(notes, wiring) { allows(old notes, wiring) }
  }

  claim every wiring: List<Plug> {
    if allows(old notes, wiring) and entry.fits(grid, wiring) { allows(notes, wiring) }
  }

  claim every stuck: List<Options> {
    if are_within(stuck, old notes) and is_dead_end(grid, stuck, [entry]) {
      are_within(stuck, notes)
    }
  }

  var has_changed = false
  for stall in entry.running {
    left = surviving(grid, notes, entry, stall)
    if left != notes[stall] {
      notes[stall] = left
      has_changed = true
    }
  }

  has_changed
}

// Goes through the diary again and again, until it has nothing more to say.
pub fn deduce(grid: Grid, edit notes: List<Options>, diary: [Entry]) {
  require every entry in diary { entry.is_about(notes.size) }
  claim notes.size == old notes.size
  claim every wiring: List<Plug> {
    if allows(notes, wiring) { allows(old notes, wiring) }
  }

  claim every wiring: List<Plug> {
    if allows(old notes, wiring) and every entry in diary { entry.fits(grid, wiring) } {
      allows(notes, wiring)
    }
  }

  // It never gets past a place where a player could be stuck, whatever order they worked in.
  claim every stuck: List<Options> {
    if are_within(stuck, old notes) and is_dead_end(grid, stuck, diary) { are_within(stuck, notes) }
  }

  var has_changed = true
  while has_changed {
    has_changed = false
    for entry in diary {
      if narrow(grid, edit notes, entry) { has_changed = true }
    }
  }
}
