// Finds the next thing that a stuck player could work out.
import ./clash { Clash, Options, allows, are_within, has_no_repeats }
import ./grid { Plug }
import ./notebook { Mark, Notebook, are_rivals }
import ./puzzle { Puzzle }
import ./solver { Choice, clash_if, is_dead_end, is_true_of, survives, tells_nothing }
import ./terms { Term, add_up_to, describe, terms_of }
import ./verdict { is_solved }

// Some of a stall's options, all of which clash with one entry in the same way.
pub data Step {
  entry: Int,
  stall: Int,
  ruled_out: List<Choice>,
  clash: Clash,
  terms: List<Term> = [],
}

// A mistake holds the truth that the notes have ruled out.
pub type Hint = mistake(Mark) | step(Step)

pub fn find_hint(puzzle: Puzzle, notes: [Options]) -> Hint? {
  require notes.size == puzzle.fair.stall_count
  claim never panics
  claim terminates

  // Nobody has to guess, since there's a hint until the puzzle is solved.
  claim if puzzle.fair.could_note(notes) and has_no_repeats(notes) {
    (result is none) == is_solved(puzzle, notes)
  }

  // It points out a mistake just when there is one, and never rules out the truth.
  claim (result is some(:mistake(_))) == not allows(notes, puzzle.answer)
  claim if result is some(:mistake(truth)) { is_lost_truth(puzzle, notes, truth) }
  claim if result is some(:step(step)) { is_news(puzzle, notes, step) }
  claim if result is some(:step(step)) { is_sound(puzzle, step) }
  claim if result is some(:step(step)) { has_true_reason(puzzle, notes, step) }
  claim if result is some(:step(step)) { has_true_terms(puzzle, notes, step) }

  for stall, plug in puzzle.answer {
    if not notes[stall].cords.has(plug.cord) {
      return :mistake(Mark { stall, choice: :cord(plug.cord) })
    }

    if not notes[stall].loads.has(plug.load) {
      return :mistake(Mark { stall, choice: :load(plug.load) })
    }
  }

  var steps = List<Step>()
  for at in 0..puzzle.diary.size {
    invariant every step in steps {
      is_sound(puzzle, step)
        and has_true_reason(puzzle, notes, step)
        and has_true_terms(puzzle, notes, step)
        and is_news(puzzle, notes, step)
    }

    invariant if steps.is_empty() { is_dead_end(puzzle.fair.grid, notes, puzzle.diary[..at]) }

    steps.append(steps_from(puzzle, notes, at))
  }

  :step(try steps.min_by(step => effort(puzzle, step)))
}

// Returns the notebook with the hint written down.
pub fn followed(take book: Notebook, hint: Hint) -> Notebook {
  // The harm: a hint that rubs out good work. A pick goes only if it's about the mistake's
  // question, and a crossing only if that question's true answer is crossed out too.
  claim every mark in (old book).picked {
    result.picked.has(mark) or (hint is :mistake(truth) and are_rivals(mark, truth))
  }

  claim every mark in (old book).crossed {
    result.crossed.has(mark)
      or (hint is :mistake(truth) and are_rivals(mark, truth) and (old book).crossed.has(truth))
  }

  match hint {
    :mistake(truth) => book.reopen(truth)
    :step(step) => book.cross_all(step.stall, step.ruled_out)
  }

  book
}

// Hints alone solve a puzzle, from any notebook. First each one mends a mistake and makes no other.
// Then each crosses something out and keeps the truth. Neither can go on forever.
pub proof fn hints_lead_to_the_answer(puzzle: Puzzle, book: Notebook) {
  spec notes = book.notes(puzzle.fair)
  claim (find_hint(puzzle, notes) is none) == is_solved(puzzle, notes)
  claim if find_hint(puzzle, notes) is some(hint) {
    next = followed(book, hint).notes(puzzle.fair)
    if allows(notes, puzzle.answer) {
      allows(next, puzzle.answer) and are_within(next, notes) and not are_within(notes, next)
    } else {
      are_within(notes, next)
        and hint is :mistake(truth)
        and is_lost_truth(puzzle, notes, truth)
        and is_left(next[truth.stall], truth.choice)
    }
  }
}

spec fn is_left(options: Options, choice: Choice) -> Bool {
  match choice {
    :cord(cord) => options.cords.has(cord)
    :load(load) => options.loads.has(load)
  }
}

spec fn is_lost_truth(puzzle: Puzzle, notes: [Options], mark: Mark) -> Bool {
  0 <= mark.stall < notes.size
    and is_true_of(mark.choice, puzzle.answer[mark.stall])
    and not is_left(notes[mark.stall], mark.choice)
}

// Whether a step rules out something, and only what's still open: either cords or loads, of a stall
// that's in its entry.
spec fn is_news(puzzle: Puzzle, notes: [Options], step: Step) -> Bool {
  entry = puzzle.diary.get(step.entry) else return false
  first = step.ruled_out.first() else return false
  entry.running.has(step.stall)
    and 0 <= step.stall < notes.size
    and every choice in step.ruled_out {
      is_left(notes[step.stall], choice) and (choice is :cord(_)) == (first is :cord(_))
    }
}

spec fn is_sound(puzzle: Puzzle, step: Step) -> Bool {
  0 <= step.stall < puzzle.answer.size
    and every choice in step.ruled_out { not is_true_of(choice, puzzle.answer[step.stall]) }
}

// Whether a step's reason is true whichever of its choices is supposed.
spec fn has_true_reason(puzzle: Puzzle, notes: [Options], step: Step) -> Bool {
  entry = puzzle.diary.get(step.entry) else return false
  step.clash.quotes(puzzle.fair.grid, entry)
    and 0 <= step.stall < notes.size
    and every choice in step.ruled_out {
      every wiring: List<Plug> {
        if allows(notes, wiring) and is_true_of(choice, wiring[step.stall]) {
          step.clash.describes(puzzle.fair.grid, entry, wiring)
        }
      }
    }
}

// Whether its terms make up its total, and are true whichever of its choices is supposed.
spec fn has_true_terms(puzzle: Puzzle, notes: [Options], step: Step) -> Bool {
  entry = puzzle.diary.get(step.entry) else return false
  add_up_to(step.terms, step.clash)
    and 0 <= step.stall < notes.size
    and every choice in step.ruled_out {
      every wiring: List<Plug> {
        if allows(notes, wiring) and is_true_of(choice, wiring[step.stall]) {
          describe(step.terms, step.clash, puzzle.fair.grid, entry, wiring)
        }
      }
    }
}

// Steps that need no sums come first, then short sums, and then those that rule out more.
fn effort(puzzle: Puzzle, step: Step) -> (Int, Int) {
  terms = if step.clash is :stayed_lit(_, _) | :went_dark(_, _) {
    0
  } else {
    puzzle.diary[step.entry].running.size
  }

  (terms, -step.ruled_out.size)
}

// What one entry rules out: for each of its stalls, a step about cords and a step about loads.
fn steps_from(puzzle: Puzzle, notes: [Options], at: Int) -> List<Step> {
  require 0 <= at < puzzle.diary.size
  proved require allows(notes, puzzle.answer)
  claim every step in result {
    is_sound(puzzle, step) and has_true_reason(puzzle, notes, step) and is_news(puzzle, notes, step)
  }

  claim every step in result { has_true_terms(puzzle, notes, step) }
  claim if result.is_empty() {
    every stall in puzzle.diary[at].running {
      tells_nothing(puzzle.fair.grid, notes, puzzle.diary[at], stall)
    }
  }

  var steps = List<Step>()
  for stall in puzzle.diary[at].running {
    cords = notes[stall].cords.map(cord => Choice.cord(cord))
    loads = notes[stall].loads.map(load => Choice.load(load))
    if step_among(puzzle, notes, at, stall, cords) is some(step) { steps.push(step) }
    if step_among(puzzle, notes, at, stall, loads) is some(step) { steps.push(step) }
  }

  steps
}

fn step_among(
  puzzle: Puzzle,
  notes: [Options],
  entry: Int,
  stall: Int,
  choices: [Choice],
) -> Step? {
  require 0 <= entry < puzzle.diary.size and 0 <= stall < notes.size
  proved require allows(notes, puzzle.answer)
  claim (result is none) == every choice in choices {
    survives(puzzle.fair.grid, notes, puzzle.diary[entry], stall, choice)
  }

  claim if result is some(step) {
    step.entry == entry
      and step.stall == stall
      and step.ruled_out.size > 0
      and step.ruled_out.all(choice => choices.has(choice))
  }

  claim if result is some(step) { is_sound(puzzle, step) }
  claim if result is some(step) { has_true_reason(puzzle, notes, step) }
  claim if result is some(step) { has_true_terms(puzzle, notes, step) }

  var ruled_out = List<Choice>(), reason: Clash? = none
  for choice in choices {
    invariant if reason is some(so_far) {
      has_true_reason(puzzle, notes, Step { entry, stall, ruled_out, clash: so_far })
    } else {
      ruled_out.is_empty()
    }

    found = clash_if(puzzle.fair.grid, notes, puzzle.diary[entry], stall, choice) else continue
    shared = common_reason(reason else found, found) else continue
    reason = shared
    ruled_out.push(choice)
  }

  clash = try reason
  var supposed = notes.list()
  supposed[stall] = narrowed(notes[stall], ruled_out)
  terms = terms_of(clash, puzzle.fair.grid, supposed, puzzle.diary[entry])
  Step { entry, stall, ruled_out, clash, terms }
}

// A stall's options if it's to be one of these choices, which are all cords or all loads.
fn narrowed(options: Options, choices: [Choice]) -> Options {
  if choices.first() is some(:cord(_)) {
    Options { ..options, cords: options.cords.filter(cord => choices.has(:cord(cord))) }
  } else {
    Options { ..options, loads: options.loads.filter(load => choices.has(:load(load))) }
  }
}

// Returns a clash that's true in both cases, if they're of the same kind.
fn common_reason(a: Clash, b: Clash) -> Clash? {
  match (a, b) {
    (:stayed_lit(stall, x), :stayed_lit(other, y)) if stall == other => {
      :stayed_lit(stall, x + y.filter(fuse => not x.has(fuse)))
    }
    (:too_much(fuse, x), :too_much(other, y)) if fuse == other => :too_much(fuse, min(x, y))
    (:too_little(fuse, x), :too_little(other, y)) if fuse == other => :too_little(fuse, max(x, y))
    else => if a == b { a } else { none }
  }
}
