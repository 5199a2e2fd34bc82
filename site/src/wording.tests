import ./rules/clash { find_clash }
import ./rules/helpers { Small, any_grid, any_running, any_wiring, forked_grid, legible }
import ./rules/levels { Level, Number, Ticket }
import ./rules/model
import ./rules/notebook { Notebook }
import ./rules/numbers { below, subsets_below }
import ./rules/options { Options }
import ./rules/setter { set_puzzle }
import ./rules/shares { shares_of }

const trades: List<Trade> = [:arcade, :burger, :coffee, :gelato]

test "the times run forward" {
  expect [0, 1, 2, 3, 13].map(time_of) == ["6:00", "6:25", "6:45", "7:00", "10:25"]
}

test "each kind of entry is told in full" {
  expect story(legible([0, 2], [], []), trades)
    == "Arcade and Coffee were running. Every fuse held."
  expect story(legible([0, 2], [1], [0, 2]), trades)
    == "Arcade and Coffee were running. Red blew, and both went dark."
  expect story(legible([0, 1, 3], [2], [1, 3]), trades)
    == "Arcade, Burger and Gelato were running. Blue blew, and Burger and Gelato went dark."
  expect story(legible([0, 1, 2, 3], [2, 0], [0, 1, 2, 3]), trades)
    == "Arcade, Burger, Coffee and Gelato were running. Blue and White blew, and they all went dark."
  expect story(Entry { running: [1, 2], report: :smudged }, trades)
    == "Burger and Coffee were running. Something went dark, but the rain has washed out the rest."
}

test "each kind of clash is explained with its own numbers" {
  told = [
    Clash.stayed_lit(1, [1]),
    :stayed_lit(1, [2, 1]),
    :went_dark(2, [3]),
    :went_dark(2, [3, 2, 1]),
    :too_little(2, 0),
    :nothing_blows,
  ].map(clash => consequence(clash, [], forked_grid(), trades))
  expect told == [
    "Burger would be behind Red, which blew, but it stayed lit.",
    "Burger would be behind Blue or Red, which blew, but it stayed lit.",
    "Coffee wouldn’t be behind Green, the only fuse that blew, but it went dark.",
    "Coffee wouldn’t be behind Green, Blue or Red, the only fuses that blew, but it went dark.",
    "Blue would have carried 0 A (no stall), too little to blow its 5 A fuse.",
    "every fuse would have held, but something went dark.",
  ]
}

test "a total names its stalls, and says which of their amps are only bounds" {
  shares = [Share { stall: 1, least: 5, most: 5 }, Share { stall: 3, least: 3, most: 4 }]
  expect consequence(:too_much(1, 8), shares, forked_grid(), trades)
    == "Red would have carried at least 8 A (Burger’s 5 and Gelato’s 3 at least), but its 6 A fuse held."
  expect consequence(:too_little(2, 4), shares[1..], forked_grid(), trades)
    == "Blue would have carried at most 4 A (Gelato’s 4 at most), too little to blow its 5 A fuse."
}

// The fuses between a cord and the socket.
fn fuses_before(grid: Grid, cord: Int) -> List<Int> {
  parent = grid.cords[cord].parent else return [cord]
  fuses_before(grid, parent) + [cord]
}

// Reads a reason as a player would. If it's about a stall's light, it has to agree with the entry,
// and be true of every cord that the notes leave open.
fn expect_true(reason: Str, grid: Grid, names: [Trade], entry: Entry, notes: [Options]) {
  if reason.contains(" would have carried ") {
    return expect_true_total(reason, grid, names, entry, notes)
  }

  stall = names.find_where(trade => reason.contains(trade.title)) else return
  name = names[stall].title
  named = below(grid.cords.size).filter(fuse => reason.contains(cord_name(fuse)))
  ways = notes[stall].cords.map(cord => fuses_before(grid, cord))
  if entry.light_of(stall) == :dark {
    expect reason.starts_with("{name} wouldn’t be behind ") and reason.ends_with("it went dark.")
    expect named == entry.known_blown().sorted()
    expect ways.all(way => not named.any(fuse => way.has(fuse)))
  } else {
    expect entry.light_of(stall) == :lit
    expect reason.starts_with("{name} would be behind ") and reason.ends_with("it stayed lit.")
    expect named.all(fuse => entry.fate_of(fuse) == :blew and ways.any(way => way.has(fuse)))
    expect ways.all(way => named.any(fuse => way.has(fuse)))
  }

  expect reason.contains(" or ") == (named.size > 1)
}

// A total has to name each stall that adds to it, with the closest amps that the notes give.
fn expect_true_total(reason: Str, grid: Grid, names: [Trade], entry: Entry, notes: [Options]) {
  fuse = below(grid.cords.size).first_where(fuse => reason.starts_with(cord_name(fuse)))
    else panic("it names no fuse")
  blew = entry.fate_of(fuse) == :blew
  bound: Text = if blew { " at most" } else { " at least" }
  var parts = List<Text>(), total = 0
  for stall in entry.running {
    shares = notes[stall].cords
      .flat_map(cord => {
        draws = model.draws_through(grid, cord, fuse, entry.known_blown())
        notes[stall].loads.map(load => if draws { Int(load) } else { 0 })
      })
      .sorted()
    share = shares[if blew { shares.size - 1 } else { 0 }]
    if share == 0 { continue }
    total += share
    is_exact = shares.all(other => other == share)
    parts.push("{names[stall].title}’s {share}{if is_exact { "" } else { bound }}")
  }

  expect reason.contains(
    if total == 0 {
      "carried 0 A (no stall),"
    } else {
      "carried{bound} {total} A ({list_of(parts)}),"
    }
  )
}

test "what a reason says is true, whichever cords are open" (
  main_rating: Small,
  branches: [(Small, Small); 4],
  plugs: [(Small, Small); 8],
  bits: u8,
) {
  grid = any_grid(main_rating, branches)
  wiring = any_wiring(grid, plugs)
  running = any_running(~bits, wiring.size)
  entry = Entry { running, report: :legible(diary.outcome_of(grid, wiring, running)) }
  for stall in running {
    var notes = wiring.map(plug => Options { cords: [plug.cord], loads: [plug.load] })
    for cords in subsets_below(grid.cords.size).filter(cords => not cords.is_empty()) {
      notes[stall].cords = cords
      found = find_clash(grid, notes, entry) else continue
      shares = shares_of(found, grid, notes, entry)
      expect_true(consequence(found, shares, grid, Trade.all), grid, Trade.all, entry, notes)
    }
  }
}

test "what a hint says is true of each cord or load that it supposes" {
  set_time_limit(120s)
  ticket = Ticket { level: Level.all[each(0..5)], number: Number(each(5, 7)) }
  (puzzle, names) = (set_puzzle(ticket), cast.trades_at(ticket))
  var book = Notebook {}
  while hints.find_hint(puzzle, book.notes(puzzle.fair)) is some(:step(step)) {
    var supposed = book.notes(puzzle.fair)
    cords = puzzle.fair.cords().filter(cord => step.ruled_out.has(:cord(cord)))
    if not cords.is_empty() { supposed[step.stall].cords = cords }
    loads = puzzle.fair.loads().filter(load => step.ruled_out.has(:load(load)))
    if not loads.is_empty() { supposed[step.stall].loads = loads }
    told = explanation(:step(step), puzzle.fair.grid, names)
    reason = told.cut_text("then at {time_of(step.entry)} ").1 else panic("it names no entry")
    expect_true(reason, puzzle.fair.grid, names, puzzle.diary[step.entry], supposed)
    book.cross_all(step.stall, step.ruled_out)
  }

  expect not book.is_blank()
}
