// "Your first fair" in README.md, step by step. If one of them changes, so must the other.
import test_tabs { css, open_tab, role }
import ./playing { blown_fuses, caption, crossed, entries_marked, lights, meters, reason }

with test_tabs

test "the README's example runs as shown" {
  set_time_limit(120s)
  tab = open_tab("/?fair=green-1")
  expect tab.texts(css(".fuse-box :is(.name, .rating)")) == ["White", "5 A", "Red", "4 A"]
  expect caption(tab).starts_with("6:25") and lights(tab) == ["lit", "dark", "lit", "dark"]

  for stall in ["Burger", "Ramen"] { tab.click("{stall} is on Red") }
  for stall in ["Arcade", "Magic"] { tab.click("{stall} is on White") }
  expect tab.texts(css(".sum")).map(sum => sum.replace(" (1–4 A)", "")) == [
    "6:00 White: Arcade + Ramen ≥ 6",
    "6:25 White: Arcade + Magic ≤ 5",
    "6:25 Red: Burger + Ramen ≥ 5",
    "6:45 White: Magic + Ramen ≤ 5",
    "7:00 White: Burger + Magic ≥ 6",
  ]

  if each(false, true) {
    for target in ["Cross out", "Magic draws 1 A", "Pick"] { tab.click(target) }
  } else {
    tab.right_click("Magic draws 1 A")
  }

  expect crossed(tab, "Magic") == ["1"]

  for stall in ["Arcade", "Ramen"] { tab.click("{stall} draws 3 A") }
  expect entries_marked(tab, "fits") == ["6:00"] and tab.count(css(".sum"), showing: "6:00") == 0

  tab.click("Magic draws 3 A")
  expect entries_marked(tab, "clashes") == ["6:25", "6:45"]
  expect reason(tab).ends_with(
    "White would have carried at least 6 A (Arcade’s 3 and Magic’s 3), but its 5 A fuse held."
  )
  tab.click("Magic draws 2 A")
  expect entries_marked(tab, "clashes").is_empty()
  expect entries_marked(tab, "fits") == ["6:00", "6:45"]

  tab.click("Burger draws 4 A")
  expect caption(tab) == "Solved! 2 of 4 lit. Every fuse is holding."
  expect tab.count(role(:switch)) == 4

  tab.click("Everything on")
  expect caption(tab) == "Solved! 2 of 4 lit. Red blew, and Burger and Ramen went dark."
  expect blown_fuses(tab) == ["Red"] and meters(tab)[0] == "carrying 5 A"
  tab.click("Next fair")
  expect tab.is_visible("Village Green No. 2")
}
