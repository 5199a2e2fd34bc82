// The sentences that the page builds.
import ./cast { Trade, cord_name }
import ./rules/clash { Clash }
import ./rules/diary { Entry }
import ./rules/grid { Grid }

// Joins names as in "A, B and C".
pub fn list_of(names: [Text], last_word: Str = "and") -> Text {
  match names {
    [] => ""
    [only] => only
    else => "{names[..names.size - 1].join(", ")} {last_word} {names[names.size - 1]}"
  }
}

pub fn stalls_named(trades: [Trade], stalls: [Int]) -> Text {
  list_of(stalls.map(stall => "{trades[stall].title}"))
}

// The entries are about 20 minutes apart, from six in the evening.
pub fn time_of(entry: Int) -> Text {
  minutes = 6 * 60 + 20 * entry + 5 * (entry * entry % 3)
  "{minutes / 60}:{(minutes % 60).zero_pad(2)}"
}

pub fn amps(least: Int, most: Int) -> Text {
  if least == most { "{least} A" } else { "{least}–{most} A" }
}

fn fuses_blew(blown: [Int]) -> Text { "{list_of(blown.map(cord_name))} blew" }

// What happened, in two or three words.
pub fn headline(entry: Entry) -> Text {
  match entry.report {
    :smudged => "Something went dark"
    :legible(outcome) if outcome.blown.is_empty() => "All held"
    :legible(outcome) => fuses_blew(outcome.blown)
  }
}

// What happened, in full.
pub fn story(entry: Entry, trades: [Trade]) -> Text {
  running = stalls_named(trades, entry.running)
  opening = "{running} {if entry.running.size == 1 { "was" } else { "were" }} running."
  :legible(outcome) =
    entry.report else return "{opening} Something went dark, but the rain has washed out the rest."
  if outcome.blown.is_empty() { return "{opening} Every fuse held." }
  dark = if outcome.dark.size < entry.running.size {
    stalls_named(trades, outcome.dark)
  } else if outcome.dark.size == 2 {
    "both"
  } else {
    "they all"
  }

  "{opening} {fuses_blew(outcome.blown)}, and {dark} went dark."
}

// What would follow from some notes, and how the diary says otherwise. It ends a sentence that
// begins with "By your notes," or "If Magic drew 3 A,".
pub fn consequence(clash: Clash, grid: Grid, trades: [Trade]) -> Text {
  match clash {
    :stayed_lit(stall) => "{trades[stall].title} would have gone dark, but it stayed lit."
    :went_dark(stall) => "{trades[stall].title} would have stayed lit, but it went dark."
    :too_much(fuse, least) => {
      "{cord_name(fuse)} would have carried at least {least} A, but its {grid.cords[fuse].rating} A fuse held."
    }
    :too_little(fuse, most) => {
      "{cord_name(fuse)} would have carried at most {most} A, too little to blow its {grid.cords[fuse].rating} A fuse."
    }
    :nothing_blows => "every fuse would have held, but something went dark."
  }
}

// What's happening in free play.
pub fn bulletin(moment: Entry, trades: [Trade]) -> Text {
  if moment.running.is_empty() { return "Everything is switched off." }
  dark = moment.running.filter(stall => moment.light_of(stall) == :dark)
  tally = "{moment.running.size - dark.size} of {trades.size} lit."
  if dark.is_empty() { return "{tally} Every fuse is holding." }
  "{tally} {fuses_blew(moment.known_blown())}, and {stalls_named(trades, dark)} went dark."
}
