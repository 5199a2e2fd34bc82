// Finds the next thing that a stuck player could work out.
import ./clash { Clash, is_closest }
import ./grid { Plug }
import ./notebook { Mark, Notebook, are_rivals }
import ./options { Choice, Options, allows, are_within, has_answers, has_no_repeats, is_true_of }
import ./puzzle { Puzzle }
import ./shares { Share, add_up_to, are_true_shares, shares_of }
import ./solver { clash_if, is_dead_end, supposing, survives, tells_nothing }
import ./totals { totals_are_reached, totals_widen }
import ./verdict { is_solved }

// Some of a stall's options, all of which clash with one entry in the same way.
pub data Step {
  entry: Int,
  stall: Int,
  ruled_out: List<Choice>,
  clash: Clash,
  shares: List<Share> = [],
}

// A mistake holds the truth that the notes have ruled out.
pub type Hint = mistake(Mark) | step(Step)

pub fn find_hint(puzzle: Puzzle, notes: [Options]) -> Hint? {
  require notes.size == puzzle.fair.stall_count
  claim never panics
  claim terminates

  // Nobody has to guess, since there's a hint until the puzzle is solved.
  claim if puzzle.fair.could_note(notes) and has_no_repeats(notes) {
    (result is none) == is_solved(puzzle, notes)
  }

  // It points out a mistake just when there is one, and never rules out the truth.
  claim (result is some(:mistake(_))) == not allows(notes, puzzle.answer)
  claim if result is some(:mistake(truth)) { is_lost_truth(puzzle, notes, truth) }
  claim if result is some(:step(step)) { is_news(puzzle, notes, step) }
  claim if result is some(:step(step)) { is_sound(puzzle, step) }
  claim if result is some(:step(step)) { has_true_reason(puzzle, notes, step) }
  claim if result is some(:step(step)) { has_true_shares(puzzle, notes, step) }

  for stall, plug in puzzle.answer {
    if not notes[stall].cords.has(plug.cord) {
      return :mistake(Mark { stall, choice: :cord(plug.cord) })
    }

    if not notes[stall].loads.has(plug.load) {
      return :mistake(Mark { stall, choice: :load(plug.load) })
    }
  }

  var steps = List<Step>()
  for at in 0..puzzle.diary.size {
    invariant every step in steps {
      is_sound(puzzle, step)
        and has_true_reason(puzzle, notes, step)
        and has_true_shares(puzzle, notes, step)
        and is_news(puzzle, notes, step)
    }

    invariant if steps.is_empty() { is_dead_end(puzzle.fair.grid, notes, puzzle.diary[..at]) }

    steps.append(steps_from(puzzle, notes, at))
  }

  :step(try steps.min_by(step => effort(puzzle, step)))
}

// Returns the notebook with the hint written down.
pub fn with_hint(take book: Notebook, hint: Hint) -> Notebook {
  // The harm: a hint that rubs out good work. A pick goes only if it's about the mistake's
  // question, and a crossing only if that question's true answer is crossed out too.
  claim every mark in (old book).picked {
    result.picked.has(mark) or (hint is :mistake(truth) and are_rivals(mark, truth))
  }

  claim every mark in (old book).crossed {
    result.crossed.has(mark)
      or (hint is :mistake(truth) and are_rivals(mark, truth) and (old book).crossed.has(truth))
  }

  match hint {
    :mistake(truth) => book.reopen(truth)
    :step(step) => book.cross_all(step.stall, step.ruled_out)
  }

  book
}

// Hints alone solve a puzzle, from any notebook. First each one mends a mistake and makes no other.
// Then each crosses something out and keeps the truth. Neither can go on forever.
pub proof fn hints_lead_to_the_answer(puzzle: Puzzle, book: Notebook) {
  spec notes = book.notes(puzzle.fair)
  claim (find_hint(puzzle, notes) is none) == is_solved(puzzle, notes)
  claim if find_hint(puzzle, notes) is some(hint) {
    next = with_hint(book, hint).notes(puzzle.fair)
    if allows(notes, puzzle.answer) {
      allows(next, puzzle.answer) and are_within(next, notes) and not are_within(notes, next)
    } else {
      are_within(notes, next)
        and hint is :mistake(truth)
        and is_lost_truth(puzzle, notes, truth)
        and is_left(next[truth.stall], truth.choice)
    }
  }
}

spec fn is_left(options: Options, choice: Choice) -> Bool {
  match choice {
    :cord(cord) => options.cords.has(cord)
    :load(load) => options.loads.has(load)
  }
}

spec fn is_lost_truth(puzzle: Puzzle, notes: [Options], mark: Mark) -> Bool {
  0 <= mark.stall < notes.size
    and is_true_of(mark.choice, puzzle.answer[mark.stall])
    and not is_left(notes[mark.stall], mark.choice)
}

// Whether a step rules out something, and only what's still open: either cords or loads, of a stall
// that's in its entry.
spec fn is_news(puzzle: Puzzle, notes: [Options], step: Step) -> Bool {
  entry = puzzle.diary.get(step.entry) else return false
  first = step.ruled_out.first() else return false
  entry.running.has(step.stall)
    and 0 <= step.stall < notes.size
    and every choice in step.ruled_out {
      is_left(notes[step.stall], choice) and (choice is :cord(_)) == (first is :cord(_))
    }
}

spec fn is_sound(puzzle: Puzzle, step: Step) -> Bool {
  0 <= step.stall < puzzle.answer.size
    and every choice in step.ruled_out { not is_true_of(choice, puzzle.answer[step.stall]) }
}

// Whether a step's reason is true whichever of its choices is supposed.
spec fn has_true_reason(puzzle: Puzzle, notes: [Options], step: Step) -> Bool {
  entry = puzzle.diary.get(step.entry) else return false
  step.clash.quotes(puzzle.fair.grid, entry)
    and 0 <= step.stall < notes.size
    and every choice in step.ruled_out {
      every wiring: List<Plug> {
        if allows(notes, wiring) and is_true_of(choice, wiring[step.stall]) {
          step.clash.describes(puzzle.fair.grid, entry, wiring)
        }
      }
    }
}

// Whether its shares make up its total, and are true whichever of its choices is supposed.
spec fn has_true_shares(puzzle: Puzzle, notes: [Options], step: Step) -> Bool {
  entry = puzzle.diary.get(step.entry) else return false
  add_up_to(step.shares, step.clash)
    and 0 <= step.stall < notes.size
    and every choice in step.ruled_out {
      every wiring: List<Plug> {
        if allows(notes, wiring) and is_true_of(choice, wiring[step.stall]) {
          are_true_shares(step.shares, step.clash, puzzle.fair.grid, entry, wiring)
        }
      }
    }
}

// Steps that need no sums come first, then short sums, and then those that rule out more.
fn effort(puzzle: Puzzle, step: Step) -> (Int, Int) {
  stalls_to_add = if step.clash is :stayed_lit(_, _) | :went_dark(_, _) {
    0
  } else {
    puzzle.diary[step.entry].running.size
  }

  (stalls_to_add, -step.ruled_out.size)
}

// What one entry rules out: for each of its stalls, a step about cords and a step about loads.
fn steps_from(puzzle: Puzzle, notes: [Options], at: Int) -> List<Step> {
  require 0 <= at < puzzle.diary.size
  proved require allows(notes, puzzle.answer)
  claim every step in result {
    is_sound(puzzle, step) and has_true_reason(puzzle, notes, step) and is_news(puzzle, notes, step)
  }

  claim every step in result { has_true_shares(puzzle, notes, step) }
  claim if result.is_empty() {
    every stall in puzzle.diary[at].running {
      tells_nothing(puzzle.fair.grid, notes, puzzle.diary[at], stall)
    }
  }

  var steps = List<Step>()
  for stall in puzzle.diary[at].running {
    cords = notes[stall].cords.map(cord => Choice.cord(cord))
    loads = notes[stall].loads.map(load => Choice.load(load))
    if step_among(puzzle, notes, at, stall, cords) is some(step) { steps.push(step) }
    if step_among(puzzle, notes, at, stall, loads) is some(step) { steps.push(step) }
  }

  steps
}

fn step_among(
  puzzle: Puzzle,
  notes: [Options],
  entry: Int,
  stall: Int,
  choices: [Choice],
) -> Step? {
  require 0 <= entry < puzzle.diary.size and 0 <= stall < notes.size
  proved require allows(notes, puzzle.answer) and are_alike(notes[stall], choices)
  claim (result is none) == every choice in choices {
    survives(puzzle.fair.grid, notes, puzzle.diary[entry], stall, choice)
  }

  claim if result is some(step) {
    step.entry == entry
      and step.stall == stall
      and step.ruled_out.size > 0
      and step.ruled_out.all(choice => choices.has(choice))
  }

  claim if result is some(step) { is_sound(puzzle, step) }
  claim if result is some(step) { has_true_reason(puzzle, notes, step) }
  claim if result is some(step) { has_true_shares(puzzle, notes, step) }

  var ruled_out = List<Choice>(), reason: Clash? = none
  for choice in choices {
    invariant if reason is some(so_far) {
      has_true_reason(puzzle, notes, Step { entry, stall, ruled_out, clash: so_far })
        and is_closest_for_one(puzzle, notes, Step { entry, stall, ruled_out, clash: so_far })
    } else {
      ruled_out.is_empty()
    }

    found = clash_if(puzzle.fair.grid, notes, puzzle.diary[entry], stall, choice) else continue
    shared = common_reason(reason else found, found) else continue
    reason = shared
    ruled_out.push(choice)
  }

  itemized(puzzle, notes, Step { entry, stall, ruled_out, clash: try reason })
}

// Whether these choices are all open cords, or all open loads.
spec fn are_alike(options: Options, choices: [Choice]) -> Bool {
  every choice in choices {
    is_left(options, choice) and (choice is :cord(_)) == (choices[0] is :cord(_))
  }
}

// Whether a step's total is just what one of its choices gives.
spec fn is_closest_for_one(puzzle: Puzzle, notes: [Options], step: Step) -> Bool {
  any choice in step.ruled_out {
    is_closest(
      step.clash,
      puzzle.fair.grid,
      supposing(notes, step.stall, choice),
      puzzle.diary[step.entry],
    )
  }
}

// Adds the shares of a step's total.
fn itemized(puzzle: Puzzle, notes: [Options], step: Step) -> Step {
  proved require allows(notes, puzzle.answer) and has_true_reason(puzzle, notes, step)
  proved require are_alike(notes[step.stall], step.ruled_out)
    and is_closest_for_one(puzzle, notes, step)
  claim result == Step { ..step, shares: result.shares }
  claim has_true_shares(puzzle, notes, result)

  (grid, entry) = (puzzle.fair.grid, puzzle.diary[step.entry])
  supposed = supposing_any(notes, step.stall, step.ruled_out)
  proof closest_for_all(puzzle, notes, supposed, step)
  Step { ..step, shares: shares_of(step.clash, grid, supposed, entry) }
}

// The notes as they'd be if one of these choices were true of the stall.
fn supposing_any(notes: [Options], stall: Int, choices: [Choice]) -> List<Options> {
  proved require 0 <= stall < notes.size and choices.size > 0 and are_alike(notes[stall], choices)
  claim every choice in choices { are_within(supposing(notes, stall, choice), result) }
  claim every wiring: List<Plug> {
    allows(result, wiring)
      == (allows(notes, wiring) and choices.any(choice => is_true_of(choice, wiring[stall])))
  }

  var supposed = notes.list()
  if choices[0] is :cord(_) {
    supposed[stall].cords.retain(cord => choices.has(:cord(cord)))
  } else {
    supposed[stall].loads.retain(load => choices.has(:load(load)))
  }

  supposed
}

// A total that's true of all the choices, and is just what one of them gives, is the closest for
// them all.
proof fn closest_for_all(puzzle: Puzzle, notes: [Options], supposed: [Options], step: Step) {
  require allows(notes, puzzle.answer) and has_true_reason(puzzle, notes, step)
  require are_alike(notes[step.stall], step.ruled_out) and is_closest_for_one(puzzle, notes, step)
  require supposed == supposing_any(notes, step.stall, step.ruled_out)
  claim is_closest(step.clash, puzzle.fair.grid, supposed, puzzle.diary[step.entry])

  (grid, entry) = (puzzle.fair.grid, puzzle.diary[step.entry])
  (running, blown) = (entry.running, entry.known_blown())
  choice = step.ruled_out.first_where(
    choice => is_closest(step.clash, grid, supposing(notes, step.stall, choice), entry)
  ) else return
  one = supposing(notes, step.stall, choice)
  prove has_answers(one) and has_answers(supposed)
  prove every wiring: List<Plug> {
    if allows(supposed, wiring) { step.clash.describes(grid, entry, wiring) }
  }

  if step.clash is :too_much(fuse, _) | :too_little(fuse, _) {
    totals_widen(grid, fuse, one, supposed, running, blown)
    totals_are_reached(grid, fuse, supposed, running, blown)
  }
}

// Returns a clash that's true in both cases, if they're of the same kind.
fn common_reason(a: Clash, b: Clash) -> Clash? {
  match (a, b) {
    (:stayed_lit(stall, x), :stayed_lit(other, y)) if stall == other => {
      :stayed_lit(stall, x + y.filter(fuse => not x.has(fuse)))
    }
    (:too_much(fuse, x), :too_much(other, y)) if fuse == other => :too_much(fuse, min(x, y))
    (:too_little(fuse, x), :too_little(other, y)) if fuse == other => :too_little(fuse, max(x, y))
    else => if a == b { a } else { none }
  }
}
