import test_tabs { css, open_tab }
import ../playing { caption, fill_in, icon_in, is_whole }

with test_tabs

test "the diary lists every entry, with each stall in its own column" {
  tab = open_tab("/")
  expect tab.texts(css(".diary .time")) == ["6:00", "6:25", "6:45", "7:00"]
  expect tab.texts(css(".diary .headline")) == ["White blew", "Red blew", "All held", "White blew"]
  expect tab.texts(css(".diary th")) == ["Time", "Arcade", "Burger", "Magic", "Ramen", "Fuses"]
  expect tab.count(css(".diary td .lamp")) == 10
  expect tab.attribute(css(".diary tr.shown td:nth-child(3) .lamp"), "aria-label")
    == "Burger went dark"
  expect tab.attribute(css(".diary tr.shown td:nth-child(4) .lamp"), "aria-label")
    == "Magic stayed lit"
}

test "an entry keeps its time and its story when the diary is sorted" {
  tab = open_tab("/")
  tab.click("Fuses")
  expect tab.texts(css(".diary .time")) == ["6:45", "6:25", "6:00", "7:00"]
  tab.click("6:00")
  expect caption(tab) == "6:00 Arcade and Ramen were running. White blew, and both went dark."
}

test "each lamp looks as its label says" {
  tab = open_tab("/")
  expect tab.count(css("td .lamp.lit[aria-label$='stayed lit']")) == 4
  expect tab.count(css("td .lamp.dark-lamp[aria-label$='went dark']")) == 6
}

test "a headline has the color of the fuse that blew" {
  tab = open_tab("/")
  expect tab.texts(css(".headline.blew.cord-0")) == ["White blew", "White blew"]
  expect tab.texts(css(".headline.blew.cord-1")) == ["Red blew"]
  expect tab.texts(css(".headline:not(.blew)")) == ["All held"]
}

test "only the shown entry's time is pressed" {
  tab = open_tab("/")
  tab.click("7:00")
  expect tab.texts(css(".time[aria-pressed=true]")) == ["7:00"]
}

test "a tick and a cross each have their own drawing and label" {
  tab = open_tab("/")
  fill_in(tab, "Magic", "White", 2)
  fill_in(tab, "Ramen", "Red", 3)
  expect tab.attribute(css(".tick.fits"), "aria-label") == "Fits your notes"
  tick = icon_in(tab, ".tick.fits")
  expect tick == icon_in(tab, ".segmented button:first-child")
  tab.click("Ramen draws 4 A")
  expect tab.attribute(css(".tick.clashes"), "aria-label") == "Clashes with your notes"
  expect icon_in(tab, ".tick.clashes") != tick
}

test "the key explains an unreadable lamp only where there can be one" {
  expect open_tab("/?fair=green-1").texts(css(".key > span")) == ["stayed lit", "went dark"]
  expect open_tab("/?fair=rain-1").texts(css(".key > span"))
    == ["stayed lit", "went dark", "can’t be read"]
}

test "a cross on the largest fair is inside the paper on the smallest phone" {
  set_time_limit(120s)
  tab = open_tab("/?fair=carnival-1")
  tab.resize(320, 700)
  tab.click("Burger is on White")
  expect tab.texts(css(".diary tr.shown .time")) == ["6:45"]
  expect is_whole(tab, css("tr.shown .tick.clashes"), css(".diary"))
  expect not tab.overflows_horizontally(css("html"))
}

// Grand Carnival No. 49 has the most stalls, smudges, and times as late as 10:45.
test "at any width, on every level, all of each row is inside the paper" {
  set_time_limit(240s)
  tab = open_tab("/?fair={each("green-1", "market-1", "harbor-1", "rain-1", "carnival-49")}")

  // Sorting puts an arrow in a header.
  if each(false, true) { tab.click("Fuses") } else { tab.click("Time") }

  // These include both sides of each change of layout.
  for width in [320, 340, 360, 459, 460, 820, 1039, 1040, 1600] {
    tab.resize(width, 700)
    paper = tab.bounding_box(css(".diary"))
    for part in tab.bounding_boxes(
      css(".diary :is(tr, th button, .time, .lamp, .headline, .tick)")
    ) {
      expect paper.x <= part.x and part.x + part.width <= paper.x + paper.width
    }

    expect not tab.overflows_horizontally(css("html, .entries, .entries td, .headline"))
  }
}
