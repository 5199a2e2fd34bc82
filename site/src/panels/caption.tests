import test_tabs { BrowserTab, css, open_tab }
import ../playing { entries_marked, fill_in, is_whole, meters, reason, remark, solve_all_but }

with test_tabs

test "a stall that went dark isn't behind the fuse that blew, even if the notes blow another" {
  tab = open_tab("/")
  solve_all_but(tab, "Burger")
  fill_in(tab, "Burger", "White", 4)
  expect entries_marked(tab, "clashes") == ["6:25"]
  expect entries_marked(tab, "fits") == ["6:00", "6:45", "7:00"]
  expect reason(tab)
    == "By your notes, Burger wouldn’t be behind Red, the only fuse that blew, but it went dark."
}

test "a stall that stayed lit is behind the fuse that blew, even if the notes blow none" {
  tab = open_tab("/")
  fill_in(tab, "Arcade", "Red", 1)
  fill_in(tab, "Burger", "White", 1)
  fill_in(tab, "Magic", "White", 1)
  fill_in(tab, "Ramen", "Red", 1)
  expect reason(tab) == "By your notes, Arcade would be behind Red, which blew, but it stayed lit."
}

test "a stall isn't behind a fuse that's farther out than its own" {
  tab = open_tab("/?fair=carnival-7")
  fill_in(tab, "Lemonade", "Red", 6)
  fill_in(tab, "Waltzer", "Green", 4)
  tab.click("7:25")
  expect reason(tab)
    == "By your notes, Lemonade wouldn’t be behind Green, the only fuse that blew, but it went dark."
}

test "a reason names both fuses that blew" {
  tab = open_tab("/?fair=rain-5")
  tab.click("Arcade is on White")
  tab.click("6:00")
  expect reason(tab)
    == "By your notes, Arcade wouldn’t be behind Blue or Red, the only fuses that blew, but it went dark."
}

test "a broken sum gives its entry a cross, before any cord is picked" {
  tab = open_tab("/")
  tab.click("Burger draws 2 A")
  tab.click("Ramen draws 2 A")
  expect entries_marked(tab, "clashes") == ["6:25"]
  expect reason(tab)
    == "By your notes, and going by the lights, Red would have carried at most 4 A (Burger’s 2 and Ramen’s 2), too little to blow its 4 A fuse."
  expect meters(tab) == ["carrying 2–8 A", "carrying 4 A"] and remark(tab).ends_with(by_the_lights)
}

test "of two broken sums, the last listed is the reason" {
  tab = open_tab("/")
  for stall in ["Arcade", "Magic"] { tab.click("{stall} draws 3 A") }
  expect reason(tab).contains("White would have carried at least 6 A")
  for stall in ["Burger", "Ramen"] { tab.click("{stall} draws 1 A") }
  expect reason(tab).contains("Red would have carried at most 2 A")
}

const by_the_lights = "The meters show what your notes and the lights allow."
const without_the_lights = "The meters show what your notes allow, ignoring the lights."

test "the meters go by the lights unless a stall has no place, and the caption says which" {
  tab = open_tab("/")
  expect remark(tab) == by_the_lights and meters(tab) == ["carrying 2–8 A", "carrying 2–8 A"]
  tab.click("Ramen is on White")
  expect remark(tab)
    == "By your notes, Ramen wouldn’t be behind Red, the only fuse that blew, but it went dark. {without_the_lights}"
  expect meters(tab) == ["carrying 1–16 A", "carrying 0–12 A"]
  tab.click("7:00")
  expect remark(tab) == by_the_lights and meters(tab) == ["carrying 2–8 A", "carrying 0–8 A"]
}

const meter_warning = "The meters show the loads before any fuse blew."

test "a smudged entry says that its meters are from before any fuse blew" {
  tab = open_tab("/?fair=rain-1")
  tab.click("6:45")
  expect remark(tab) == meter_warning
  fill_in(tab, "Coffee", "Blue", 3)
  fill_in(tab, "Magic", "Blue", 5)
  expect entries_marked(tab, "fits") == ["6:45"]
  expect meters(tab) == ["carrying 8 A", "carrying 8 A", "carrying 8 A"]
  expect remark(tab) == "Your notes fit this entry. {meter_warning}"
  tab.click("Magic draws 1 A")
  expect remark(tab)
    == "By your notes, every fuse would have held, but something went dark. {meter_warning}"
}

// Turns through the whole diary, and returns how many entries warn about their meters.
fn count_warnings(tab: BrowserTab) -> Int {
  var warnings = 0
  for time in tab.texts(css(".diary .time")) {
    tab.click(time)
    is_warned = tab.screen().contains(meter_warning)
    expect is_warned == (tab.count(css(".fuse-box.unknown")) > 0)
    if is_warned { warnings += 1 }
  }

  warnings
}

test "the meters come with a warning just when the picture can't tell what blew" {
  set_time_limit(120s)
  tab = open_tab("/?fair=rain-1")
  answer: List<(Text, Text, Int)> = [
    ("Arcade", "Blue", 3),
    ("Coffee", "Blue", 3),
    ("Gelato", "Red", 5),
    ("Karaoke", "Blue", 1),
    ("Magic", "Blue", 5),
    ("Ramen", "White", 2),
  ]

  for (stall, cord, load) in answer {
    expect count_warnings(tab) == 3
    fill_in(tab, stall, "White", 1)
    expect count_warnings(tab) == 3
    tab.click("Undo")
    tab.click("Undo")
    fill_in(tab, stall, cord, load)
  }

  expect tab.is_visible("Case closed") and count_warnings(tab) == 0
}

test "the longest remarks can be read whole on a phone" {
  set_time_limit(120s)
  tab = open_tab("/?fair=rain-5")
  tab.resize(360, 740)
  fill_in(tab, "Arcade", "White", 1)
  for (time, ending) in [
    ("6:00", "fuses that blew, but it went dark. {without_the_lights}"),
    ("7:25", "{meter_warning}"),
  ] {
    tab.click(time)
    expect remark(tab).starts_with("By your notes") and remark(tab).ends_with(ending)
    expect is_whole(tab, css(".remark"), css(".caption"))
    expect is_whole(tab, css(".caption"), css(".stage"))
    expect not tab.overflows_horizontally(css("html"))
  }
}

test "a total of four stalls can be read whole" {
  set_time_limit(120s)
  tab = open_tab("/?fair=carnival-1")
  tab.click("7:45")
  for stall in ["Gelato", "Karaoke", "Lemonade"] { tab.click("{stall} draws 3 A") }
  for (width, height) in [(320, 700), (360, 740), (820, 1100), (1040, 700), (1280, 760)] {
    tab.resize(width, height)
    tab.right_click("Magic draws 1 A")
    expect reason(tab).contains("(Gelato’s 3, Karaoke’s 3, Lemonade’s 3 and Magic’s 2 at least)")
    expect is_whole(tab, css(".remark"), css(".caption"))
    tab.click("Undo")
  }
}
