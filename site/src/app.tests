import test_tabs { css, open_tab }
import ./playing { blown_fuses, caption, lights, solve_first_fair }

with test_tabs

test "the diary lists every entry, with each stall in its own column" {
  tab = open_tab("/")
  expect tab.texts(css(".diary .time")) == ["6:00", "6:25", "6:45", "7:00"]
  expect tab.texts(css(".diary .headline")) == ["White blew", "Red blew", "All held", "White blew"]
  expect tab.texts(css(".diary th")) == ["Time", "Arcade", "Burger", "Magic", "Ramen", "Fuses"]
  expect tab.count(css(".diary td .lamp")) == 10
  expect tab.attribute(css(".diary tr.shown td:nth-child(3) .lamp"), "aria-label")
    == "Burger went dark"
  expect tab.attribute(css(".diary tr.shown td:nth-child(4) .lamp"), "aria-label")
    == "Magic stayed lit"
}

test "an entry keeps its time and its story when the diary is sorted" {
  tab = open_tab("/")
  tab.click("Fuses")
  expect tab.texts(css(".diary .time")) == ["6:45", "6:25", "6:00", "7:00"]
  tab.click("6:00")
  expect caption(tab) == "6:00 Arcade and Ramen were running. White blew, and both went dark."
}

test "a link opens its fair, and a bad one opens the latest" {
  tab = open_tab("/?fair=harbor-12")
  expect tab.is_visible("Harbor Front No. 12") and tab.count(css(".booth")) == 7
  tab.visit("/?fair=moon-0")
  expect tab.is_visible("Harbor Front No. 12") and tab.address() == "/?fair=harbor-12"
}

test "the largest fair fits a phone and a small laptop" {
  set_time_limit(120s)
  tab = open_tab("/?fair=carnival-2")
  for (width, height) in [(360, 740), (820, 1100), (1060, 720), (1280, 760)] {
    tab.resize(width, height)
    expect not tab.overflows_horizontally(css("html"))
    expect not tab.overflows_horizontally(css(".entries"))
    expect not tab.overflows_horizontally(css(".cards"))
  }

  toolbar = tab.bounding_box(css(".toolbar"))
  expect toolbar.y + toolbar.height <= 760.0
}

test "clicking and typing at random breaks nothing" {
  set_time_limit(240s)
  tab = open_tab("/")
  if each(false, true) { solve_first_fair(tab) }
  expect tab.run_random_steps(120) succeeds
}

test "on a rainy night, a smudged entry gives away no fuse and no stall" {
  tab = open_tab("/?fair=rain-1")
  tab.click("6:00")
  expect lights(tab) == ["unknown", "off", "unknown", "unknown", "off", "unknown"]
  expect blown_fuses(tab).is_empty() and tab.count(css(".fuse-box.unknown")) == 3
  expect tab.texts(css(".diary tr.shown .headline")) == ["Something went dark"]
  expect tab.count(css(".diary tr.shown .lamp.unknown")) == 4
}

test "the cords are drawn from the boxes that feed them" {
  tab = open_tab("/?fair=rain-1")
  tab.resize(1440, 870)
  expect tab.texts(css(".fuse-box .rating")) == ["10 A", "9 A", "7 A"]

  // White feeds Red, which feeds Blue. Their boxes are at 230, 480 and 730, and are 164 wide.
  expect [0, 1, 2].map(cord => tab.attribute(css("path.cord.cord-{cord}"), "d") else "")
    == ["M 230 24 V 57", "M 312 88 Q 480 88 480 133", "M 562 164 Q 730 164 730 209"]
}
