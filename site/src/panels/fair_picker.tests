import test_tabs { css, open_tab }
import ../playing { choose_level, fill_in, go_to, solve_first_fair }

with test_tabs

test "a level opens at its first unsolved fair, and counts the solved ones" {
  tab = open_tab("/")
  solve_first_fair(tab)
  tab.click("Village Green No. 1")
  expect tab.texts(css(".level .badge")) == ["1 solved"]
  choose_level(tab, :green)
  expect tab.is_visible("Village Green No. 2") and not tab.is_visible("Choose a fair")
}

test "a smaller fair can follow a late entry of a larger one" {
  tab = open_tab("/?fair=carnival-1")
  tab.click(css(".diary tbody tr:last-child .time"))
  choose_level(tab, :green)
  expect tab.count(css(".booth")) == 4 and tab.texts(css(".diary tr.shown .time")) == ["6:25"]
}

test "a fair can be opened by its number, if there is one" {
  tab = open_tab("/")
  tab.click("Village Green No. 1")
  for typed in ["", "0", "10000", "two"] {
    tab.type("Or go to Village Green No.", typed)
    tab.press("enter")
    expect tab.is_visible("Choose a fair") and tab.address() == "/?fair=green-1"
  }

  go_to(tab, 37)
  expect tab.address() == "/?fair=green-37"
}

test "the picker marks the level that's being played, and gives each one's size" {
  tab = open_tab("/?fair=market-3")
  tab.click("Market Street No. 3")
  expect tab.texts(css(".level[aria-current=true] strong")) == ["Market Street"]
  expect tab.texts(css(".level small")).map(about => "{about.cut('.').0}")
    == ["4 stalls", "5 stalls", "7 stalls", "6 stalls", "8 stalls"]
}

test "a fair that's filled in wrongly doesn't count as solved" {
  tab = open_tab("/")
  for stall in ["Arcade", "Burger", "Magic", "Ramen"] { fill_in(tab, stall, "Red", 3) }
  tab.click("Village Green No. 1")
  expect tab.count(css(".level .badge")) == 0
  choose_level(tab, :green)
  expect tab.address() == "/?fair=green-1"
}
