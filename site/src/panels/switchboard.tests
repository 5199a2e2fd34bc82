import test_tabs { css, open_tab, role }
import ../playing {
  blown_fuses, caption, empty_cards, entries_marked, fill_in, go_to, lights, meters, solve_all_but,
  solve_first_fair, solve_third_market,
}

with test_tabs

test "only the right answer unlocks the switches" {
  tab = open_tab("/")
  solve_all_but(tab, "Burger")
  fill_in(tab, "Burger", "Red", 3)
  tab.click(css(".stall-0 .handle"))
  expect tab.count(role(:switch)) == 0 and lights(tab) == ["lit", "dark", "lit", "dark"]
  expect entries_marked(tab, "clashes") == ["7:00"]

  tab.click("Burger draws 4 A")
  expect tab.count(role(:switch)) == 4 and entries_marked(tab, "fits").size == 4
  expect caption(tab) == "Solved! 2 of 4 lit. Every fuse is holding."
  expect tab.texts(css(".switchboard .plug"))
    == ["3 A on White", "4 A on Red", "2 A on White", "3 A on Red"]
  expect tab.texts(css(".switchboard .cord-1 .title")) == ["Burger", "Ramen"]
}

test "stalls can be switched on until a fuse blows, and off again" {
  tab = open_tab("/")
  solve_first_fair(tab)
  tab.click("Everything off")
  expect caption(tab) == "Solved! Everything is switched off."
  tab.click(role(:switch, "Burger"))
  expect lights(tab) == ["off", "lit", "off", "off"]
  expect meters(tab) == ["carrying 4 A", "carrying 4 A"]

  tab.click(css(".stall-2 .handle"))
  expect tab.is_checked(role(:switch, "Magic")) and blown_fuses(tab) == ["White"]
  expect caption(tab) == "Solved! 0 of 4 lit. White blew, and Burger and Magic went dark."

  tab.click(role(:switch, "Burger"))
  expect lights(tab) == ["off", "off", "lit", "off"] and blown_fuses(tab).is_empty()
}

test "with everything on, the far fuse goes first and spares the near one" {
  tab = open_tab("/")
  solve_first_fair(tab)
  tab.click("Everything on")
  expect blown_fuses(tab) == ["Red"] and lights(tab) == ["lit", "dark", "lit", "dark"]
  expect meters(tab) == ["carrying 5 A", "carrying 7 A"]
}

test "a diary entry sets the switches as they were then" {
  tab = open_tab("/")
  solve_first_fair(tab)
  tab.click("7:00")
  expect lights(tab) == ["off", "dark", "dark", "off"]
  expect tab.texts(css(".diary tr.shown .time")) == ["7:00"]
  tab.click(role(:switch, "Arcade"))
  expect tab.count(css(".diary tr.shown")) == 0
}

test "when two fuses blow, each one's stalls go dark in their turn" {
  tab = open_tab("/?fair=market-3")
  solve_third_market(tab)
  tab.click("Everything on")
  expect caption(tab)
    == "Solved! 1 of 5 lit. Blue and Red blew, and Arcade, Lemonade, Popcorn and Ramen went dark."
  waits = [0, 1, 2, 3].map(stall => tab.attribute(css(".stall-{stall}"), "style") else "")
  expect waits.map(style => style.contains("500ms")) == [false, true, true, false]
  expect tab.texts(css("g[style*='500ms'] > .fuse-box .name")) == ["Red"]
}

test "the switches start afresh on a fair that's solved again, and on another fair" {
  tab = open_tab("/")
  solve_first_fair(tab)
  tab.click("Everything off")
  empty_cards(tab)
  solve_first_fair(tab)
  expect caption(tab) == "Solved! 2 of 4 lit. Every fuse is holding."

  tab.click("Everything off")
  tab.click("Try Market Street")
  expect tab.is_visible("Market Street No. 1")
  go_to(tab, 3)
  solve_third_market(tab)
  expect caption(tab) == "Solved! 3 of 5 lit. Every fuse is holding."
}

test "switching a diary entry's stalls on in any order marks that entry" {
  tab = open_tab("/")
  solve_first_fair(tab)
  tab.click("Everything off")
  tab.click(role(:switch, "Ramen"))
  tab.click(role(:switch, "Arcade"))
  expect tab.texts(css(".diary tr.shown .time")) == ["6:00"]
  expect caption(tab) == "Solved! 0 of 4 lit. White blew, and Arcade and Ramen went dark."
}

test "free play begins with every fuse holding, whichever entry was being read" {
  tab = open_tab("/")
  tab.click("7:00")
  solve_first_fair(tab)
  expect caption(tab) == "Solved! 2 of 4 lit. Every fuse is holding."
}

test "the switches start afresh if it was another tab that started the fair over" {
  tab = open_tab("/")
  solve_first_fair(tab)
  tab.click("Everything on")
  empty_cards(open_tab("/"))
  solve_first_fair(tab)
  expect caption(tab) == "Solved! 2 of 4 lit. Every fuse is holding."
}

test "in free play, the keys go on through the diary from the entry that was shown" {
  tab = open_tab("/")
  expect caption(tab).starts_with("6:25")
  solve_first_fair(tab)
  marked = css(".diary tr.shown .time")
  tab.press(".")
  expect lights(tab) == ["off", "off", "lit", "lit"] and tab.texts(marked) == ["6:45"]
  tab.press(".")
  expect caption(tab) == "Solved! 0 of 4 lit. White blew, and Burger and Magic went dark."
  tab.press(".")
  expect tab.texts(marked) == ["6:00"]
  tab.press(",")
  expect tab.texts(marked) == ["7:00"]
}
