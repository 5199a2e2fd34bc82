import test_tabs { css, open_tab }
import ../playing { crossed, settled }

with test_tabs

test "a pick replaces the one before it, and a second click takes it back" {
  tab = open_tab("/")
  tab.click("Magic is on Red")
  tab.click("Magic draws 1 A")
  tab.click("Magic draws 3 A")
  expect settled(tab, "Magic") == ["Red", "3"] and settled(tab, "Ramen").is_empty()
  tab.click("Magic draws 3 A")
  expect settled(tab, "Magic") == ["Red"]
}

test "crossing out all but one settles it, and the last can't be crossed out" {
  tab = open_tab("/")
  tab.click("Cross out")
  tab.click("Arcade is on Red")
  expect crossed(tab, "Arcade") == ["Red"] and settled(tab, "Arcade") == ["White"]
  tab.click("Arcade is on White")
  expect tab.is_visible("That’s the last one left, and one of them has to be right.")
  expect crossed(tab, "Arcade") == ["Red"]
  tab.click("Arcade is on Red")
  expect crossed(tab, "Arcade").is_empty() and settled(tab, "Arcade").is_empty()
}

test "a right click or Shift crosses out without a change of tool" {
  tab = open_tab("/")
  tab.right_click("Burger draws 1 A")
  tab.key_down("shift")
  tab.click("Burger draws 2 A")
  tab.key_up("shift")
  expect crossed(tab, "Burger") == ["1", "2"] and settled(tab, "Burger").is_empty()
}

test "the cards of the stalls in the shown entry stand out" {
  tab = open_tab("/")
  tab.click("7:00")
  expect tab.texts(css(".stall-card.running h3")) == ["Burger", "Magic"]
}

test "what a pick passes over is dimmed, and only a crossing is announced as one" {
  tab = open_tab("/")
  tab.right_click("Magic draws 1 A")
  tab.click("Magic draws 3 A")
  expect tab.texts(css(".option.passed-over")) == ["1", "2", "4"]
  expect tab.texts(css(".option[aria-description='Crossed out']")) == ["1"]
}

test "a crowded card has each cord's initial, and just the loads that the rules allow" {
  tab = open_tab("/?fair=carnival-1")
  expect tab.texts(css(".stall-card:last-child .option"))
    == ["W", "R", "B", "G", "P", "1", "2", "3", "4", "5", "6"]
  expect tab.has_text(css(".notice"), "how many amps it draws, from 1 to 6.")
}

test "a crowded card's name and chips keep clear of its edges" {
  set_time_limit(120s)
  tab = open_tab("/?fair=carnival-1")
  lemonade = ".stall-card[aria-label=Lemonade]"
  for (width, room) in [
    (320, 6.0), (820, 6.0), (1040, 3.0), (1200, 3.0), (1280, 6.0), (1400, 6.0),
  ] {
    tab.resize(width, 760)
    card = tab.bounding_box(css(lemonade))
    for part in tab.bounding_boxes(css("{lemonade} :is(h3 > *, .option)")) {
      expect part.x - card.x >= room and card.x + card.width - part.x - part.width >= room
    }
  }
}
