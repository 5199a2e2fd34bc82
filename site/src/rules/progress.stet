// What's kept between visits. Puzzles are named by their tickets' codes.
import json { Json }
import ./levels { Level, Number, Ticket, last_number }
import ./notebook { Notebook }

pub data Progress {
  latest: Text = "",
  notebooks: Map<Text, Notebook> = Map(),
  solved: List<Text> = [],
}

pub Progress is Json

pub fn Progress.notebook(self, ticket: Ticket) -> Notebook {
  @notebooks.get(ticket.code()) else Notebook {}
}

// Replaces the notebook that the player has `seen`. Returns false, and changes nothing, if another
// has been saved since. A puzzle counts as solved for good, even if it's started over.
pub fn Progress.write(
  edit self,
  ticket: Ticket,
  seen: Notebook,
  book: Notebook,
  is_solved: Bool,
) -> Bool {
  claim result == ((old self).notebook(ticket) == seen)
  claim if result { @notebook(ticket) == book } else { identical(self, old self) }
  claim every other: Ticket {
    if other != ticket { @notebook(other) == (old self).notebook(other) }
  }

  claim every code: Text {
    @solved.has(code)
      == ((old @solved).has(code) or (result and is_solved and code == ticket.code()))
  }

  if @notebook(ticket) != seen { return false }
  @notebooks[ticket.code()] = book
  if is_solved { @solved.push_unique(ticket.code()) }
  true
}

// Whether `stored` has every notebook that's here, and every solved puzzle. It may have others too.
pub fn Progress.is_kept_in(self, stored: Progress) -> Bool {
  claim if result {
    every ticket: Ticket {
      @notebook(ticket).is_blank() or stored.notebook(ticket) == @notebook(ticket)
    }
  }

  claim if result {
    every code in @solved { stored.solved.has(code) }
  }

  claim if identical(self, Progress { ..stored, latest: @latest }) { result }

  @notebooks.all((code, book) => (stored.notebooks.get(code) else Notebook {}) == book)
    and @solved.all(code => stored.solved.has(code))
}

pub fn Progress.solved_count(self, level: Level) -> Int {
  @solved.count(code => Ticket.from_code(code)?.level == level)
}

// The level's first unsolved puzzle after this number, going around to the start if need be.
pub fn Progress.next_unsolved(self, level: Level, after: Int) -> Ticket {
  for step in 0..last_number {
    ticket = Ticket { level, number: Number((after + step).floor_mod(last_number) + 1) }
    if not @solved.has(ticket.code()) { return ticket }
  }

  Ticket { level, number: 1 }
}
