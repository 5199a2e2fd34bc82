import test_tabs { css, open_tab }
import ../playing { entries_marked, fill_in, meters, remark }

with test_tabs

test "the meters add up what the notes allow, leaving out what a farther fuse cut off" {
  tab = open_tab("/")

  // At 6:25 all four stalls ran, and Red blew.
  expect meters(tab) == ["carrying 0–16 A", "carrying 0–16 A"]
  fill_in(tab, "Burger", "Red", 4)
  tab.click("Ramen is on Red")
  fill_in(tab, "Arcade", "White", 3)
  tab.click("Magic is on White")
  expect meters(tab) == ["carrying 4–7 A", "carrying 5–8 A"]
  expect tab.count(css(".cord-0 .cell.sure")) == 4 and tab.count(css(".cord-0 .cell.maybe")) == 2
  expect tab.count(css(".cord-1 .cell.over.sure")) == 1

  // At 7:00 Red held, so Burger drew through White too.
  tab.click("7:00")
  expect meters(tab) == ["carrying 5–8 A", "carrying 4 A"]
  expect tab.texts(css(".load-tag")) == ["3 A", "4 A", "1–4 A", "1–4 A"]
}

test "a lead runs from a stall to the box that's picked for it" {
  tab = open_tab("/")
  expect tab.count(css(".lead")) == 0
  tab.click("Ramen is on Red")
  expect tab.count(css(".lead")) == 1

  // In a picture 960 wide, Ramen stands at 840, and Red's box is 164 by 62 around (605, 200).
  tab.resize(1440, 802)
  path = tab.attribute(css(".lead-3.cord-1"), "d") else ""
  expect path.starts_with("M 840") and path.ends_with(" 657.5 231")
}

test "each entry is ticked or crossed as the notes fill in, and a cross is explained" {
  tab = open_tab("/")
  tab.click("6:45")
  fill_in(tab, "Magic", "White", 2)
  expect entries_marked(tab, "fits").is_empty() and entries_marked(tab, "clashes").is_empty()
  fill_in(tab, "Ramen", "Red", 4)
  expect entries_marked(tab, "clashes") == ["6:45"]
  expect remark(tab)
    == "By your notes, White would have carried at least 6 A, but its 5 A fuse held."
  tab.click("Ramen draws 3 A")
  expect entries_marked(tab, "fits") == ["6:45"] and entries_marked(tab, "clashes").is_empty()
  expect remark(tab) == "Your notes fit this entry."
}

test "a lead is dotted to each cord that's left, and solid once there's only one" {
  tab = open_tab("/?fair=market-3")
  tab.right_click("Arcade is on Red")
  expect tab.count(css(".lead.unsure")) == 2 and tab.count(css(".lead.cord-1")) == 0
  tab.right_click("Arcade is on White")
  expect tab.count(css(".lead")) == 1 and tab.count(css(".lead.cord-2:not(.unsure)")) == 1
}
