import test_tabs { css, open_tab }
import ../playing { fill_in, solve_first_fair, solve_third_market }

with test_tabs

test "the next fair follows this one, and a harder level begins at its first" {
  tab = open_tab("/?fair=market-3")
  solve_third_market(tab)
  tab.click("Next fair")
  expect tab.address() == "/?fair=market-4"
  tab.visit("/?fair=market-3")
  tab.click("Try Harbor Front")
  expect tab.address() == "/?fair=harbor-1"
}

test "a solved fair stays solved, and the next one starts afresh" {
  tab = open_tab("/")
  solve_first_fair(tab)
  tab.reload()
  tab.click("Everything off")
  tab.click("Next fair")
  expect tab.address() == "/?fair=green-2" and not tab.is_visible("Case closed")
  expect tab.count(css(".diary tr.shown")) == 1
  tab.visit("/?fair=green-1")
  expect tab.is_visible("Case closed")
  tab.click("Try Market Street")
  expect tab.is_visible("Market Street No. 1")
}

test "the fair after a level's last is its first" {
  tab = open_tab("/?fair=green-9999")
  fill_in(tab, "Arcade", "White", 3)
  fill_in(tab, "Burger", "Red", 1)
  fill_in(tab, "Magic", "Red", 4)
  fill_in(tab, "Ramen", "Red", 2)
  tab.click("Next fair")
  expect tab.is_visible("Village Green No. 1") and tab.address() == "/?fair=green-1"
}
