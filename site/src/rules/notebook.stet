// What the player has written down.
import json { Json }
import ./grid { Amps }
import ./options { Choice, Options, has_no_repeats }
import ./puzzle { Fair }

pub data Mark { stall: Int, choice: Choice }
pub Mark is Json

// Crossings are kept under a pick, so that trying something out doesn't lose them.
pub data Notebook { picked: List<Mark> = [], crossed: List<Mark> = [] }
pub Notebook is Json

// Whether two marks answer the same question, such as which cord one stall is on.
pub fn are_rivals(a: Mark, b: Mark) -> Bool {
  a.stall == b.stall and (a.choice is :cord(_)) == (b.choice is :cord(_))
}

// Every answer to the question that `mark` answers.
fn rivals_of(fair: Fair, mark: Mark) -> List<Mark> {
  claim every other: Mark {
    result.has(other) == (are_rivals(other, mark) and fair.offers(other.choice))
  }

  match mark.choice {
    :cord(_) => fair.cords().map(cord => Mark { stall: mark.stall, choice: :cord(cord) })
    :load(_) => fair.loads().map(load => Mark { stall: mark.stall, choice: :load(load) })
  }
}

pub fn Notebook.is_blank(self) -> Bool { @picked.is_empty() and @crossed.is_empty() }

// Whether the player still thinks that this may be so.
pub fn Notebook.is_open(self, mark: Mark) -> Bool {
  not @crossed.has(mark) and @picked.all(pick => pick == mark or not are_rivals(pick, mark))
}

// Whether this is the player's answer, because it's picked or is all that's left.
pub fn Notebook.is_settled(self, fair: Fair, mark: Mark) -> Bool {
  claim result
    == (fair.offers(mark.choice) and @is_open(mark) and every other: Mark {
      if are_rivals(other, mark) and fair.offers(other.choice) and @is_open(other) { other == mark }
    })

  rivals_of(fair, mark).filter(rival => @is_open(rival)) == [mark]
}

pub fn Notebook.notes(self, fair: Fair) -> List<Options> {
  claim result.size == fair.stall_count

  // They have each choice that's on a stall's card and still open, once, and nothing else.
  claim every stall, options in result {
    every cord: Int {
      options.cords.has(cord)
        == (fair.offers(:cord(cord)) and @is_open(Mark { stall, choice: :cord(cord) }))
    }
  }

  claim every stall, options in result {
    every load: Amps {
      options.loads.has(load)
        == (fair.offers(:load(load)) and @is_open(Mark { stall, choice: :load(load) }))
    }
  }

  claim has_no_repeats(result)
  claim if @is_blank() { result == fair.blank_notes() }

  List.filled_by(fair.stall_count, stall => Options {
    cords: fair.cords().filter(cord => @is_open(Mark { stall, choice: :cord(cord) })),
    loads: fair.loads().filter(load => @is_open(Mark { stall, choice: :load(load) })),
  })
}

// Makes this the answer to its question, even if it was crossed out.
pub fn Notebook.pick(edit self, mark: Mark) {
  claim @is_open(mark)
  claim every other: Mark {
    if not are_rivals(other, mark) { @is_open(other) == (old self).is_open(other) }
  }

  claim every other: Mark {
    if are_rivals(other, mark) and other != mark { not @is_open(other) }
  }

  @picked.retain(pick => not are_rivals(pick, mark))
  @picked.push(mark)
  @crossed.retain(other => other != mark)
}

pub fn Notebook.toggle_pick(edit self, mark: Mark) {
  claim @picked.has(mark) != (old @picked).has(mark)
  claim if @picked.has(mark) { @is_open(mark) }
  claim every other: Mark {
    if not are_rivals(other, mark) { @is_open(other) == (old self).is_open(other) }
  }

  // Trying something out loses no other crossing, and taking it back rules out nothing.
  claim every other: Mark {
    if other != mark { @crossed.has(other) == (old @crossed).has(other) }
  }

  claim every other: Mark {
    if (old @picked).has(mark) and (old self).is_open(other) { @is_open(other) }
  }

  if @picked.has(mark) { @picked.retain(pick => pick != mark) } else { @pick(mark) }
}

// Returns false, and changes nothing, if it would leave a question with no answer.
pub fn Notebook.toggle_cross(edit self, fair: Fair, mark: Mark) -> Bool {
  claim result == ((old @crossed).has(mark) or (old self).has_uncrossed_rival(fair, mark))
  claim if result {
    @crossed.has(mark) != (old @crossed).has(mark)
  } else {
    identical(self, old self)
  }

  // A crossing takes back a pick of the same thing, and no other mark changes.
  claim if result and @crossed.has(mark) { not @is_open(mark) and not @picked.has(mark) }
  claim if (old @crossed).has(mark) { @picked == old @picked }
  claim every other: Mark {
    if other != mark {
      @crossed.has(other) == (old @crossed).has(other)
        and @picked.has(other) == (old @picked).has(other)
    }
  }

  // The harm: a card with no cord left on it, or no load.
  claim every question: Mark {
    if (old self).can_answer(fair, question) { @can_answer(fair, question) }
  }

  if @crossed.has(mark) {
    @crossed.retain(other => other != mark)
    return true
  }

  if rivals_of(fair, mark).all(rival => rival == mark or @crossed.has(rival)) { return false }
  @picked.retain(pick => pick != mark)
  @crossed.push(mark)
  true
}

spec fn Notebook.has_uncrossed_rival(self, fair: Fair, mark: Mark) -> Bool {
  any other: Mark {
    other != mark
      and are_rivals(other, mark)
      and fair.offers(other.choice)
      and not @crossed.has(other)
  }
}

pub spec fn Notebook.can_answer(self, fair: Fair, question: Mark) -> Bool {
  any answer: Mark {
    are_rivals(answer, question) and fair.offers(answer.choice) and @is_open(answer)
  }
}

pub fn Notebook.cross_all(edit self, stall: Int, choices: [Choice]) {
  claim @picked == old @picked
  claim every mark: Mark {
    @crossed.has(mark)
      == ((old @crossed).has(mark) or (mark.stall == stall and choices.has(mark.choice)))
  }

  for choice in choices { @crossed.push_unique(Mark { stall, choice }) }
}

// Takes back the pick on the question that `mark` answers. If `mark` is crossed out, all of that
// question's crossings go too, since erasing just the one would give the answer away.
pub fn Notebook.reopen(edit self, mark: Mark) {
  claim @is_open(mark)
  claim every other: Mark {
    @is_open(other)
      == if are_rivals(other, mark) {
        (old @crossed).has(mark) or not (old @crossed).has(other)
      } else {
        (old self).is_open(other)
      }
  }

  @picked.retain(other => not are_rivals(other, mark))
  if @crossed.has(mark) { @crossed.retain(other => not are_rivals(other, mark)) }
}
