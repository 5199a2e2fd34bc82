import test_tabs { css, open_tab }
import ../playing { fill_in, meters }

with test_tabs

test "a fuse carries a stall that's two cords away, and the rules say so" {
  // White feeds Red, which feeds Blue. At 6:25 Burger and Sushi ran, and every fuse held.
  tab = open_tab("/?fair=market-1")
  tab.click("6:25")
  fill_in(tab, "Burger", "Blue", 4)
  fill_in(tab, "Sushi", "White", 5)
  expect meters(tab) == ["carrying 9 A", "carrying 4 A", "carrying 4 A"]
  expect tab.texts(css(".notice li:first-child"))
    == ["A fuse carries the running stalls on its own cord, and on every cord beyond it."]
}

test "Follow the lights has a line, and its key is listed even when it has nothing to do" {
  tab = open_tab("/")
  tab.click(each("6:25", "6:45"))
  expect tab.count(css(".notice li"), showing: "Follow the lights crosses out the cords") == 1
  tab.click("Shortcuts")
  expect tab.texts(css(".notice dl")).join("").contains("Follow the lights L")
}
