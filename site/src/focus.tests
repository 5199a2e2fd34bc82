// Where the keyboard's focus goes when what had it is removed or disabled.
import test_tabs { BrowserTab, css }
import ./playing { marks, open_sized }

with test_tabs

// Asking about layout moves a test to Chromium, where the focus is real.
fn in_chromium(code: Str) -> BrowserTab {
  tab = open_sized(code, 1400, 900)
  expect not tab.overflows_horizontally(css("html"))
  tab
}

test "a hint that closes gives the focus back, and the last Undo keeps it" {
  set_time_limit(120s)
  tab = in_chromium("carnival-1")
  tab.press_in("Get a hint", "enter")
  tab.press("l")
  expect tab.count(css(".crossed")) == 10 and tab.is_focused("Get a hint")
  tab.press_in("Undo", "enter")
  expect marks(tab).is_empty() and tab.is_focused("Undo")
  tab.press_in("Coffee draws 2 A", "enter")
  for key in ["h", "enter", "enter"] { tab.press(key) }
  expect marks(tab).is_empty() and tab.is_focused("Coffee draws 2 A")
}

fn pick_true_loads(tab: BrowserTab) {
  for (stall, load) in [("Arcade", 3), ("Burger", 4), ("Magic", 2), ("Ramen", 3)] {
    tab.press_in("{stall} draws {load} A", "enter")
  }
}

test "solving by L from a card leaves the focus on the toolbar" {
  set_time_limit(120s)
  tab = in_chromium("green-1")
  pick_true_loads(tab)
  tab.press("l")
  expect tab.is_visible("Case closed") and tab.is_focused(css(".toolbar"))
}
