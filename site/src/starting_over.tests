// Start over, and the question that it asks.
import test_tabs { open_tab }
import ./playing { solve_first_carnival }

with test_tabs

test "a stray tap on Start over loses nothing, even after a reload" {
  set_time_limit(120s)
  tab = open_tab("/?fair=carnival-1")
  solve_first_carnival(tab)
  tab.click("Start over")
  tab.reload()
  expect tab.is_visible("Case closed")
}
