// Crossing out the cords that one entry's lights rule out. Nothing here is given the answer.
import ./diary { Entry }
import ./notebook { Mark, Notebook }
import ./numbers { below }
import ./places { suits_light }
import ./puzzle { Fair }

// The crossings that the lights call for, and that aren't in the notebook yet.
pub fn crossings(fair: Fair, book: Notebook, entry: Entry) -> List<Mark> {
  below(fair.stall_count).flat_map(stall => crossings_on(fair, book, entry, stall))
}

fn crossings_on(fair: Fair, book: Notebook, entry: Entry, stall: Int) -> List<Mark> {
  uncrossed = fair.cords().filter(cord => not book.crossed.has(Mark { stall, choice: :cord(cord) }))

  // A card has to keep a cord. If none agrees, sparing just one would settle the stall on it.
  if not uncrossed.any(cord => suits_light(fair.grid, entry, stall, cord)) { return [] }
  uncrossed
    .filter(cord => not suits_light(fair.grid, entry, stall, cord))
    .map(cord => Mark { stall, choice: :cord(cord) })
}

// Returns the notebook with those crossings made. Like any crossing, each takes back a pick of the
// same cord.
pub fn followed(fair: Fair, book: Notebook, entry: Entry) -> Notebook {
  marks = crossings(fair, book, entry)
  Notebook {
    picked: book.picked.filter(pick => not marks.has(pick)),
    crossed: book.crossed + marks,
  }
}
