import test_tabs { css, open_tab }
import ../playing {
  open_sized, scroll_to_end, solve_first_carnival, solve_first_fair, solve_third_market,
}

with test_tabs

test "the next fair follows this one, and a harder level begins at its first" {
  tab = open_tab("/?fair=market-3")
  solve_third_market(tab)
  tab.click("Next fair")
  expect tab.address() == "/?fair=market-4"
  tab.visit("/?fair=market-3")
  tab.click("Try Harbor Front")
  expect tab.address() == "/?fair=harbor-1"
}

test "on a phone, the next fair opens at its top, and Tab reaches the diary before the cards" {
  set_time_limit(120s)
  (code, button, name) = each(
    ("carnival-1", "Next fair", "Grand Carnival No. 2"),
    ("green-1", "Try Market Street", "Market Street No. 1"),
  )

  tab = open_sized(code, 390, 800)
  if code == "green-1" { solve_first_fair(tab) } else { solve_first_carnival(tab) }
  scroll_to_end(tab)
  tab.click(button)
  picture = tab.bounding_box(css(".scene"))
  expect tab.bounding_box(name).y >= 0.0 and picture.y + picture.height <= 800.0
  expect tab.is_focused(name)
  for _ in 0..3 { tab.press("tab") }
  expect tab.count(css(".diary :focus")) == 1
}

test "a solved fair stays solved, and the next one starts afresh" {
  tab = open_tab("/")
  solve_first_fair(tab)
  tab.reload()
  tab.click("Everything off")
  tab.click("Next fair")
  expect tab.address() == "/?fair=green-2" and not tab.is_visible("Case closed")
  expect tab.count(css(".diary tr.shown")) == 1
  tab.visit("/?fair=green-1")
  expect tab.is_visible("Case closed")
  tab.click("Try Market Street")
  expect tab.is_visible("Market Street No. 1")
}
