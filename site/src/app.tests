import test_tabs { css, open_tab }
import ./playing { blown_fuses, lights, solve_first_fair }

with test_tabs

test "a link opens its fair, and a bad one opens the latest" {
  tab = open_tab("/?fair=harbor-12")
  expect tab.is_visible("Harbor Front No. 12") and tab.count(css(".booth")) == 7
  tab.visit("/?fair=moon-0")
  expect tab.is_visible("Harbor Front No. 12") and tab.address() == "/?fair=harbor-12"
}

test "the largest fair fits a phone and a small laptop" {
  set_time_limit(120s)
  tab = open_tab("/?fair=carnival-2")
  for (width, height) in [(360, 740), (820, 1100), (1060, 720), (1280, 760)] {
    tab.resize(width, height)
    expect not tab.overflows_horizontally(css("html"))
    expect not tab.overflows_horizontally(css(".entries"))
    expect not tab.overflows_horizontally(css(".cards"))
  }

  toolbar = tab.bounding_box(css(".toolbar"))
  expect toolbar.y + toolbar.height <= 760.0
}

test "clicking and typing at random breaks nothing" {
  set_time_limit(240s)
  tab = open_tab("/")
  if each(false, true) { solve_first_fair(tab) }
  expect tab.run_random_steps(120) succeeds
}

test "on a rainy night, a smudged entry gives away no fuse and no stall" {
  tab = open_tab("/?fair=rain-1")
  tab.click("6:00")
  expect lights(tab) == ["unknown", "off", "unknown", "unknown", "off", "unknown"]
  expect blown_fuses(tab).is_empty() and tab.count(css(".fuse-box.unknown")) == 3
  expect tab.texts(css(".diary tr.shown .headline")) == ["Something went dark"]
  expect tab.count(css(".diary tr.shown .lamp.unknown")) == 4
}
