import test_tabs { BrowserTab, css, open_tab }
import ../playing {
  caption, choose_level, empty_cards, entries_marked, meters, pick_true_cords, pick_true_loads,
  reason, saved_text, solve_first_fair,
}

with test_tabs

fn sheet(tab: BrowserTab) -> List<Text> { tab.texts(css(".sum")) }

fn sums_at(tab: BrowserTab, time: Str) -> List<Text> {
  sheet(tab).filter(line => line.starts_with(time))
}

fn excuse(tab: BrowserTab) -> Text { tab.texts(css(".sum-sheet [role=status]")).join("") }

const first_sums: List<Text> = [
  "6:00 White: Arcade (1–4 A) + Ramen (1–4 A) ≥ 6",
  "6:25 White: Arcade (1–4 A) + Magic (1–4 A) ≤ 5",
  "6:25 Red: Burger (1–4 A) + Ramen (1–4 A) ≥ 5",
  "6:45 White: Magic (1–4 A) + Ramen (1–4 A) ≤ 5",
  "7:00 White: Burger (1–4 A) + Magic (1–4 A) ≥ 6",
]

test "the sheet lists the sums by time and cord, and choosing one replays its entry" {
  tab = open_tab("/")
  expect sheet(tab) == first_sums and excuse(tab) == ""
  expect tab.texts(css(".sum[aria-current=true]")) == first_sums[1..3]
  tab.click(css(".sum", text: first_sums[4]))
  expect caption(tab).starts_with("7:00") and meters(tab) == ["carrying 2–8 A", "carrying 0–8 A"]
  expect tab.texts(css(".sum[aria-current=true]")) == first_sums[4..]
}

test "a spent sum leaves the sheet without a tick, and Undo brings it back" {
  tab = open_tab("/")
  tab.click("Arcade draws 3 A")
  tab.click("Ramen draws 3 A")
  expect sheet(tab) == [
    "6:25 White: Arcade (3 A) + Magic (1–4 A) ≤ 5",
    "6:25 Red: Burger (1–4 A) + Ramen (3 A) ≥ 5",
    "6:45 White: Magic (1–4 A) + Ramen (3 A) ≤ 5",
    first_sums[4],
  ]

  expect entries_marked(tab, "fits").is_empty()
  tab.click("Undo")
  expect sums_at(tab, "6:00") == ["6:00 White: Arcade (3 A) + Ramen (1–4 A) ≥ 6"]
}

test "a broken sum is flagged in words, on the screen and to a screen reader" {
  tab = open_tab("/")
  tab.click("Burger draws 2 A")
  tab.click("Ramen draws 2 A")
  expect tab.texts(css(".sum.broken")) == ["6:25 Red: Burger (2 A) + Ramen (2 A) ≥ 5 broken"]
  expect tab.name_of(css(".sum.broken"))
    == "6:25, Red: Burger (2 A) plus Ramen (2 A) is at least 5 A. Broken."
  expect tab.name_of(css(".sum[aria-current=true]:not(.broken)"))
    == "6:25, White: Arcade (1 to 4 A) plus Magic (1 to 4 A) is at most 5 A."
}

test "an entry with a stall that has no place has no sums" {
  tab = open_tab("/")
  tab.click("Ramen is on White")
  expect sheet(tab) == [first_sums[0], first_sums[3], first_sums[4]]
  expect entries_marked(tab, "clashes") == ["6:25"]
}

test "the largest fair leaves out the sums that are spent from the start" {
  tab = open_tab("/?fair=carnival-1")
  expect sheet(tab).size == 12 and tab.count(css(".sum.broken")) == 0
  expect sums_at(tab, "6:45") == [
    "6:45 White: Coffee (1–6 A) + Popcorn (1–6 A) ≤ 10",
    "6:45 Purple: Burger (1–6 A) + Karaoke (1–6 A) ≥ 7",
  ]

  expect sums_at(tab, "9:00") == ["9:00 Blue: Burger (1–6 A) + Coffee (1–6 A) ≥ 9"]
}

test "a smudged entry's sum follows the fuses that could still blow" {
  tab = open_tab("/?fair=carnival-1")
  stalls = "Lemonade (1–6 A) + Sushi (1–6 A)"
  expect sums_at(tab, "6:00") == ["6:00 Any fuse: {stalls} ≥ 7"]
  tab.click("Lemonade is on Red")
  tab.click("Sushi is on Red")
  expect sums_at(tab, "6:00") == ["6:00 White or Red: {stalls} ≥ 8"]
  tab.click("Sushi is on Blue")
  expect sums_at(tab, "6:00") == ["6:00 White: {stalls} ≥ 11"]
  tab.click("Lemonade draws 3 A")
  tab.click("Sushi draws 3 A")
  tab.click("6:00")
  expect sums_at(tab, "6:00").is_empty() and entries_marked(tab, "clashes").has("6:00")
  expect reason(tab) == "By your notes, every fuse would have held, but something went dark."
}

test "a fuse that blew with no stall on it has a broken sum" {
  // At 6:00, Blue and Red both blew.
  tab = open_tab("/?fair=rain-5")
  for stall in ["Arcade", "Gelato", "Karaoke", "Sushi"] { tab.click("{stall} is on Red") }
  tab.click("6:00")
  expect sums_at(tab, "6:00").last() == "6:00 Blue: no stall, so 0 ≥ 6 broken"
  expect reason(tab)
    .ends_with("Blue would have carried 0 A (no stall), too little to blow its 5 A fuse.")
}

test "an empty sheet says why, and free play has none" {
  tab = open_tab("/")
  pick_true_loads(tab)
  expect sheet(tab).is_empty()
  expect excuse(tab) == "No sums are left, since they all hold whichever open loads you pick."
  tab.click("Ramen is on White")
  expect sheet(tab).is_empty()
  expect excuse(tab)
    == "No sums are left. There are none for 6:25 until its cross is mended, and any others hold whichever open loads you pick."

  pick_true_cords(tab)
  expect tab.is_visible("Case closed") and tab.count(css(".sum-sheet")) == 0
}

test "an empty sheet names each entry that has a cross" {
  tab = open_tab("/?fair=market-3")
  for (stall, load) in [
    ("Arcade", 5), ("Lemonade", 3), ("Popcorn", 4), ("Ramen", 1), ("Waltzer", 5),
  ] {
    tab.click("{stall} draws {load} A")
  }

  for stall in ["Arcade", "Popcorn"] { tab.click("{stall} is on White") }
  expect entries_marked(tab, "clashes") == ["6:25", "6:45"] and sheet(tab).is_empty()
  expect excuse(tab)
    == "No sums are left. There are none for 6:25 and 6:45 until their crosses are mended, and any others hold whichever open loads you pick."
}

const picker = "Show the sums of"

test "the sheet is narrowed to one stall until the fair changes" {
  tab = open_tab("/")
  tab.type(picker, "Burger")
  expect sheet(tab) == [first_sums[2], first_sums[4]]
  tab.click(css(".sum", text: first_sums[4]))
  for _ in 0..2 { tab.click("The sums") }
  solve_first_fair(tab)
  empty_cards(tab)
  expect sheet(tab) == [first_sums[2], first_sums[4]] and tab.value(picker) == "1"
  tab.type(picker, "All stalls")
  expect sheet(tab) == first_sums

  tab.visit("/?fair=carnival-1")
  tab.type(picker, "Sushi")
  choose_level(tab, :green)
  expect tab.address() == "/?fair=green-2" and tab.value(picker) == ""
  expect sheet(tab) == sheet(open_tab("/?fair=green-2"))
}

test "a sheet that's empty for one stall says so" {
  tab = open_tab("/")
  tab.type(picker, "Burger")
  tab.click("Burger draws 4 A")
  expect sheet(tab).size == 1 and excuse(tab) == ""
  tab.click("Magic draws 2 A")
  expect sheet(tab).is_empty()
  expect excuse(tab)
    == "Burger isn’t in any of the sums that are left. Choose All stalls to see them."
}

fn is_folded(tab: BrowserTab) -> Bool {
  is_closed = tab.attribute("The sums", "aria-expanded") == "false"
  expect is_closed == sheet(tab).is_empty() and is_closed != tab.is_visible(picker)
  is_closed
}

test "the sheet stays folded across fairs and reloads, and the notes and Undo are untouched" {
  tab = open_tab("/")
  tab.click("Magic draws 2 A")
  saved = saved_text(tab)
  expect not is_folded(tab)
  tab.press_in("The sums", "enter")
  expect is_folded(tab) and tab.is_focused("The sums")
  expect saved_text(tab) == saved and tab.is_enabled("Undo")
  choose_level(tab, :market)
  expect is_folded(tab)
  tab.reload()
  expect is_folded(tab)
  tab.click("The sums")
  tab.reload()
  expect not is_folded(tab)
}

test "the sheet folds and unfolds even if that can't be read or saved, with no alarm" {
  tab = open_tab("/")
  tab.store(:local, "street-fair-folded", each("false", "\{broken"))
  tab.set_storage_full(true)
  tab.reload()
  for is_wanted in [true, false] {
    tab.click("The sums")
    expect is_folded(tab) == is_wanted and not tab.screen().contains("save")
  }
}

test "the sheet is narrowed in one tab, but folded in all" {
  (first, second) = (open_tab("/?fair=green-1"), open_tab("/?fair=market-3"))
  first.type(picker, "Arcade")
  expect sheet(first) == first_sums[..2] and sheet(second).size == 5
  first.click("The sums")
  expect is_folded(first) and is_folded(second)
  second.click("The sums")
  expect sheet(first) == first_sums[..2] and sheet(second).size == 5
}
