import test_tabs { open_tab }
import ../playing { solve_third_market }

with test_tabs

test "the next fair follows this one, and a harder level begins at its first" {
  tab = open_tab("/?fair=market-3")
  solve_third_market(tab)
  tab.click("Next fair")
  expect tab.address() == "/?fair=market-4"
  tab.visit("/?fair=market-3")
  tab.click("Try Harbor Front")
  expect tab.address() == "/?fair=harbor-1"
}
