import test_tabs { open_tab }
import ./playing { caption, crossed, solve_first_fair }

with test_tabs

test "each shortcut does what its label says" {
  tab = open_tab("/")
  tab.press(".")
  expect caption(tab).starts_with("6:45")
  tab.press(",")
  expect caption(tab).starts_with("6:25")
  tab.press("x")
  tab.click("Magic draws 1 A")
  expect crossed(tab, "Magic") == ["1"]
  tab.press("ctrl+z")
  expect crossed(tab, "Magic").is_empty()
  tab.press("ctrl+shift+z")
  expect crossed(tab, "Magic") == ["1"]
  tab.press("h")
  expect tab.is_visible("Tell me more")
}

test "the keys that write in the notebook do nothing once the fair is solved" {
  tab = open_tab("/")
  solve_first_fair(tab)
  tab.press("ctrl+z")
  expect tab.is_visible("Case closed")
}
