// The sentences that the page builds.
import ./cast { Trade, cord_name }
import ./rules/diary { Entry }

// Joins names as in "A, B and C".
pub fn list_of(names: [Text], last_word: Str = "and") -> Text {
  match names {
    [] => ""
    [only] => only
    else => "{names[..names.size - 1].join(", ")} {last_word} {names[names.size - 1]}"
  }
}

pub fn stalls_named(trades: [Trade], stalls: [Int]) -> Text {
  list_of(stalls.map(stall => "{trades[stall].title}"))
}

// The entries are about 20 minutes apart, from six in the evening.
pub fn time_of(entry: Int) -> Text {
  minutes = 6 * 60 + 20 * entry + 5 * (entry * entry % 3)
  "{minutes / 60}:{(minutes % 60).zero_pad(2)}"
}

pub fn fuses_blew(blown: [Int]) -> Text { "{list_of(blown.map(cord_name))} blew" }

// What happened, in two or three words.
pub fn headline(entry: Entry) -> Text {
  match entry.report {
    :smudged => "Something went dark"
    :legible(outcome) if outcome.blown.is_empty() => "All held"
    :legible(outcome) => fuses_blew(outcome.blown)
  }
}

// What happened, in full.
pub fn story(entry: Entry, trades: [Trade]) -> Text {
  running = stalls_named(trades, entry.running)
  opening = "{running} {if entry.running.size == 1 { "was" } else { "were" }} running."
  :legible(outcome) =
    entry.report else return "{opening} Something went dark, but the rain has washed out the rest."
  if outcome.blown.is_empty() { return "{opening} Every fuse held." }
  dark = if outcome.dark.size < entry.running.size {
    stalls_named(trades, outcome.dark)
  } else if outcome.dark.size == 2 {
    "both"
  } else {
    "they all"
  }

  "{opening} {fuses_blew(outcome.blown)}, and {dark} went dark."
}
