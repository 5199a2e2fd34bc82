// What the player has written down.
import json { Json }
import ./clash { Options }
import ./puzzle { Fair }
import ./solver { Choice }

pub data Mark { stall: Int, choice: Choice }
pub Mark is Json

// Crossings are kept under a pick, so that trying something out doesn't lose them.
pub data Notebook { picked: List<Mark> = [], crossed: List<Mark> = [] }
pub Notebook is Json

// Whether two marks answer the same question, such as which cord one stall is on.
fn are_rivals(a: Mark, b: Mark) -> Bool {
  a.stall == b.stall and (a.choice is :cord(_)) == (b.choice is :cord(_))
}

// Every answer to the question that `mark` answers.
fn rivals_of(fair: Fair, mark: Mark) -> List<Mark> {
  match mark.choice {
    :cord(_) => fair.cords().map(cord => Mark { stall: mark.stall, choice: :cord(cord) })
    :load(_) => fair.loads().map(load => Mark { stall: mark.stall, choice: :load(load) })
  }
}

pub fn Notebook.is_blank(self) -> Bool { @picked.is_empty() and @crossed.is_empty() }

// Whether the player still thinks that this may be so.
pub fn Notebook.is_open(self, mark: Mark) -> Bool {
  not @crossed.has(mark) and @picked.all(pick => pick == mark or not are_rivals(pick, mark))
}

// Whether this is the player's answer, because it's picked or is all that's left.
pub fn Notebook.is_settled(self, fair: Fair, mark: Mark) -> Bool {
  rivals_of(fair, mark).filter(rival => @is_open(rival)) == [mark]
}

pub fn Notebook.notes(self, fair: Fair) -> List<Options> {
  claim result.size == fair.stall_count

  List.filled_by(fair.stall_count, stall => Options {
    cords: fair.cords().filter(cord => @is_open(Mark { stall, choice: :cord(cord) })),
    loads: fair.loads().filter(load => @is_open(Mark { stall, choice: :load(load) })),
  })
}

// Makes this the answer to its question, even if it was crossed out.
pub fn Notebook.pick(edit self, mark: Mark) {
  claim @is_open(mark)
  claim every other: Mark {
    if not are_rivals(other, mark) { @is_open(other) == (old self).is_open(other) }
  }

  claim every other: Mark {
    if are_rivals(other, mark) and other != mark { not @is_open(other) }
  }

  @picked.retain(pick => not are_rivals(pick, mark))
  @picked.push(mark)
  @crossed.retain(other => other != mark)
}

pub fn Notebook.toggle_pick(edit self, mark: Mark) {
  if @picked.has(mark) { @picked.retain(pick => pick != mark) } else { @pick(mark) }
}

// Returns false, and changes nothing, if it would leave a question with no answer.
pub fn Notebook.toggle_cross(edit self, fair: Fair, mark: Mark) -> Bool {
  if @crossed.has(mark) {
    @crossed.retain(other => other != mark)
    return true
  }

  if rivals_of(fair, mark).all(rival => rival == mark or @crossed.has(rival)) { return false }
  @picked.retain(pick => pick != mark)
  @crossed.push(mark)
  true
}

pub fn Notebook.cross_all(edit self, stall: Int, choices: [Choice]) {
  for choice in choices { @crossed.push_unique(Mark { stall, choice }) }
}

// Erases all that's written about the question that `mark` answers.
pub fn Notebook.reopen(edit self, mark: Mark) {
  claim every other: Mark {
    @is_open(other) == (are_rivals(other, mark) or (old self).is_open(other))
  }

  @picked.retain(other => not are_rivals(other, mark))
  @crossed.retain(other => not are_rivals(other, mark))
}
