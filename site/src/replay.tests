import test_tabs { css, open_tab }
import ./playing { blown_fuses, caption, lights }

with test_tabs

test "the page opens on a moment when some stalls are lit and others dark" {
  tab = open_tab("/")
  expect tab.texts(css(".fuse-box .name")) == ["White", "Red"]
  expect tab.texts(css(".fuse-box .rating")) == ["5 A", "4 A"]
  expect blown_fuses(tab) == ["Red"] and lights(tab) == ["lit", "dark", "lit", "dark"]
  expect caption(tab)
    == "6:25 Arcade, Burger, Magic and Ramen were running. Red blew, and Burger and Ramen went dark."
}

test "choosing an entry replays it in the picture" {
  tab = open_tab("/")
  tab.click("6:45")
  expect blown_fuses(tab).is_empty() and lights(tab) == ["off", "off", "lit", "lit"]
  expect caption(tab) == "6:45 Magic and Ramen were running. Every fuse held."
  expect tab.texts(css(".diary tr.shown .time")) == ["6:45"]
}

test "the arrows step through the diary, and wrap around" {
  tab = open_tab("/")
  tab.click("Earlier entry")
  expect blown_fuses(tab) == ["White"] and lights(tab) == ["dark", "off", "off", "dark"]
  tab.click("Earlier entry")
  expect caption(tab).starts_with("7:00")
  tab.click("Later entry")
  expect caption(tab).starts_with("6:00")
}
