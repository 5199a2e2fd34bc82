// The kinds of fair, from the easiest to the hardest. Rain smudges some of a diary's entries.
import ./grid { Amps }

pub table Level | title: Str       | stall_count: Size | max_load: Amps | is_rainy: Bool {
  green         | "Village Green"  | 4                 | 4              | false
  market        | "Market Street"  | 5                 | 5              | false
  harbor        | "Harbor Front"   | 7                 | 5              | false
  rain          | "Rainy Night"    | 6                 | 5              | true
  carnival      | "Grand Carnival" | 8                 | 6              | true
}

// The trees that a level's cords may form. Each lists the parents of the cords after the first.
pub fn Level.shapes(self) -> List<List<Int>> {
  match self {
    :green => [[0]]
    :market | :rain => [[0, 0], [0, 1]]
    :harbor => [[0, 0, 1], [0, 0, 2], [0, 1, 1]]
    :carnival => [[0, 0, 1, 2], [0, 0, 1, 1], [0, 0, 2, 2]]
  }
}

pub const last_number = 9999

pub type Number = Int where 1 <= it <= last_number, "Fairs are numbered from 1 to 9999."

// Which puzzle to play. The same ticket always gives the same puzzle.
pub data Ticket { level: Level, number: Number }

// How a ticket is written in a link, as in "market-12".
pub fn Ticket.code(self) -> Text { "{@level.name}-{@number}" }

pub fn Ticket.from_code(code: Str) -> Ticket? {
  (level, number) = code.cut('-')
  Ticket { level: try Level.from_name(level), number: try Number.of(try (try number).to_int()) }
}

// So no two puzzles share a link, or a place for their notes.
pub proof fn codes_read_back(ticket: Ticket) {
  claim Ticket.from_code(ticket.code()) == some(ticket)
}
