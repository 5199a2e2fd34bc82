import test_tabs { BrowserTab, css, open_tab }
import ../playing { choose_level, crossed, settled }

with test_tabs

fn in_hand(tab: BrowserTab) -> List<Text> { tab.texts(css(".segmented [aria-pressed=true]")) }

test "the tool in hand is the one that's pressed, and its shortcut swaps both ways" {
  tab = open_tab("/")
  for tool in ["Pick", "Cross out", "Pick"] {
    expect in_hand(tab) == ["{tool}"]
    tab.press("x")
  }
}

test "a drag picks with either tool, which outlasts a change of fair as the diary's order doesn't" {
  set_time_limit(120s)
  tab = open_tab("/")
  tab.click("Cross out")
  tab.click("Magic is on Red")
  expect crossed(tab, "Magic") == ["Red"]
  tab.drag(css(".stall-2 .handle"), css(".fuse-box.cord-1"))
  expect settled(tab, "Magic") == ["Red"] and crossed(tab, "Magic").is_empty()

  tab.click("Fuses")
  expect tab.texts(css(".diary .time")) == ["6:45", "6:25", "6:00", "7:00"]
  choose_level(tab, :market)
  expect tab.texts(css(".diary .time")) == ["6:00", "6:25", "6:45", "7:00", "7:25", "7:45"]
  expect in_hand(tab) == ["Cross out"]
  tab.reload()
  expect in_hand(tab) == ["Pick"]
}
