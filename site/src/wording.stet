// The sentences that the page builds.
import ./cast { Trade, cord_name }
import ./rules/clash { Clash }
import ./rules/diary { Entry }
import ./rules/grid { Grid }
import ./rules/hints { Hint }
import ./rules/numbers { below }
import ./rules/options { Choice }
import ./rules/shares { Share }
import ./rules/sums { Line, Sum }
import ./rules/verdict { Verdict }

// Joins names as in "A, B and C".
pub fn list_of(names: [Text], last_word: Str = "and") -> Text {
  match names {
    [] => ""
    [only] => only
    else => "{names[..names.size - 1].join(", ")} {last_word} {names[names.size - 1]}"
  }
}

pub fn stalls_named(trades: [Trade], stalls: [Int]) -> Text {
  list_of(stalls.map(stall => "{trades[stall].title}"))
}

// The entries are about 20 minutes apart, from six in the evening.
pub fn time_of(entry: Int) -> Text {
  minutes = 6 * 60 + 20 * entry + 5 * (entry * entry % 3)
  "{minutes / 60}:{(minutes % 60).zero_pad(2)}"
}

pub fn amps(least: Int, most: Int) -> Text {
  if least == most { "{least} A" } else { "{least}–{most} A" }
}

// Where a cord is in the tree. It's given only the grid, so it can't give a stall away.
pub fn hookup(grid: Grid, at: Int) -> Text {
  cord = grid.cords[at]
  source = cord.parent.map(cord_name) else "the socket"
  "{cord_name(at)}, {cord.rating} A, is plugged into {source}."
}

fn fuses_blew(blown: [Int]) -> Text { "{list_of(blown.map(cord_name))} blew" }

fn either_fuse(fuses: [Int]) -> Text { list_of(fuses.map(cord_name), last_word: "or") }

// What happened, in two or three words.
pub fn headline(entry: Entry) -> Text {
  match entry.report {
    :smudged => "Something went dark"
    :legible(outcome) if outcome.blown.is_empty() => "All held"
    :legible(outcome) => fuses_blew(outcome.blown)
  }
}

// What happened, in full.
pub fn story(entry: Entry, trades: [Trade]) -> Text {
  running = stalls_named(trades, entry.running)
  opening = "{running} {if entry.running.size == 1 { "was" } else { "were" }} running."
  :legible(outcome) =
    entry.report else return "{opening} Something went dark, but the rain has washed out the rest."
  if outcome.blown.is_empty() { return "{opening} Every fuse held." }
  dark = if outcome.dark.size < entry.running.size {
    stalls_named(trades, outcome.dark)
  } else if outcome.dark.size == 2 {
    "both"
  } else {
    "they all"
  }

  "{opening} {fuses_blew(outcome.blown)}, and {dark} went dark."
}

// Why an entry has a cross.
pub fn objection(clash: Clash, shares: [Share], grid: Grid, trades: [Trade]) -> Text {
  premise = if clash.is_total() {
    "By your notes, and going by the lights"
  } else {
    "By your notes"
  }

  "{premise}, {consequence(clash, shares, grid, trades)}"
}

// What would follow from some notes, and how the diary says otherwise. It ends a sentence that
// begins with "By your notes," or "If Magic drew 3 A, then". It says where a stall would be, and
// not what its light would do, since the notes may blow other fuses than the entry's.
pub fn consequence(clash: Clash, shares: [Share], grid: Grid, trades: [Trade]) -> Text {
  match clash {
    :stayed_lit(stall, behind) => {
      "{trades[stall].title} would be behind {either_fuse(behind)}, which blew, but it stayed lit."
    }
    :went_dark(stall, blown) => {
      noun = if blown.size == 1 { "fuse" } else { "fuses" }
      "{trades[stall].title} wouldn’t be behind {either_fuse(blown)}, the only {noun} that blew, but it went dark."
    }
    :too_much(fuse, least) => {
      parts = shares.map(share => part_of(share, share.least, "at least", trades))
      "{cord_name(fuse)} would have carried at least {least} A ({list_of(parts)}), but its {grid.cords[fuse].rating} A fuse held."
    }
    :too_little(fuse, most) => {
      parts = shares.map(share => part_of(share, share.most, "at most", trades))
      total = if parts.is_empty() {
        "0 A (no stall)"
      } else {
        "at most {most} A ({list_of(parts)})"
      }

      "{cord_name(fuse)} would have carried {total}, too little to blow its {grid.cords[fuse].rating} A fuse."
    }
    :nothing_blows => "every fuse would have held, but something went dark."
  }
}

// One stall's part of a total, as in "Ramen’s 4 at most". An exact one needs no `bound`.
fn part_of(share: Share, load: Int, bound: Str, trades: [Trade]) -> Text {
  part = "{trades[share.stall].title}’s {load}"
  if share.least == share.most { part } else { "{part} {bound}" }
}

// The fuse that a sum is about, or those that it could be about.
pub fn fuses_of(sum: Sum, grid: Grid) -> Text {
  if sum.fuses.size == grid.cords.size { "Any fuse" } else { either_fuse(sum.fuses) }
}

// A line of the sheet without its symbols, which a screen reader may skip.
pub fn sum_aloud(line: Line, grid: Grid, trades: [Trade]) -> Text {
  terms = line.sum.terms.map(term => {
    "{trades[term.stall].title} ({amps(term.least, term.most).replace("–", " to ")})"
  })

  total = if terms.is_empty() { "no stall, so 0" } else { terms.join(" plus ") }
  limit = match line.sum.limit {
    :at_most(most) => "at most {most} A"
    :at_least(least) => "at least {least} A"
  }

  flag = if line.sum.is_broken() { " Broken." } else { "" }
  "{time_of(line.entry)}, {fuses_of(line.sum, grid)}: {total} is {limit}.{flag}"
}

// Why the sheet is empty. With no broken sum, a cross means that its entry has no sums at all.
pub fn why_no_sums(verdicts: [Verdict]) -> Text {
  times = below(verdicts.size).filter(at => verdicts[at] is :clashes(_, _)).map(time_of)
  spent = "hold whichever open loads you pick."
  if times.is_empty() { return "No sums are left, since they all {spent}" }
  crosses = if times.size == 1 { "its cross is" } else { "their crosses are" }
  "No sums are left. There are none for {list_of(times)} until {crosses} mended, and any others {spent}"
}

// What a press of Follow the lights did.
pub fn crossed_by_lights(entry: Int, count: Int) -> Text {
  "Crossed out {count.with_noun("cord", "cords")} for {time_of(entry)}."
}

// What's happening in free play.
pub fn bulletin(moment: Entry, trades: [Trade]) -> Text {
  if moment.running.is_empty() { return "Everything is switched off." }
  dark = moment.running.filter(stall => moment.light_of(stall) == :dark)
  tally = "{moment.running.size - dark.size} of {trades.size} lit."
  if dark.is_empty() { return "{tally} Every fuse is holding." }
  "{tally} {fuses_blew(moment.known_blown())}, and {stalls_named(trades, dark)} went dark."
}

fn topic(choice: Choice) -> Str {
  if choice is :cord(_) { "cord" } else { "load" }
}

// Says where to look, and gives nothing away.
pub fn nudge(hint: Hint, trades: [Trade]) -> Text {
  match hint {
    :mistake(truth) => "There’s a mistake on {trades[truth.stall].title}’s card."
    :step(step) => {
      "Look at {time_of(step.entry)}. It tells you something about {trades[step.stall].title}’s {topic(step.ruled_out[0])}."
    }
  }
}

pub fn explanation(hint: Hint, grid: Grid, trades: [Trade]) -> Text {
  match hint {
    :mistake(truth) => "You’ve ruled out {trades[truth.stall].title}’s true {topic(truth.choice)}."
    :step(step) => {
      supposed = supposition(trades[step.stall], step.ruled_out)
      "If {supposed}, then at {time_of(step.entry)} {consequence(step.clash, step.shares, grid, trades)}"
    }
  }
}

fn supposition(trade: Trade, choices: [Choice]) -> Text {
  names = choices.map(choice => match choice {
    :cord(cord) => cord_name(cord)
    :load(load) => "{load}"
  })

  either = list_of(names, last_word: "or")
  if choices[0] is :cord(_) {
    "{trade.title} were on {either}"
  } else {
    "{trade.title} drew {either} A"
  }
}
