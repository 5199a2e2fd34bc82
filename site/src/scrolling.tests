// The cards and the toolbar stay where they are on the screen.
import test_tabs { BoundingBox, BrowserTab, css }
import ./playing { marks, open_sized, scroll_to, scroll_to_end }

with test_tabs

fn desk(tab: BrowserTab) -> List<BoundingBox> { tab.bounding_boxes(css(".cards, .toolbar")) }

// Taps the spot of the window where a control was, whatever is there now.
fn tap_at(tab: BrowserTab, spot: BoundingBox) {
  top = tab.bounding_box(css("html")).y
  tab.finger_down(css("html"), spot.x + spot.width / 2.0, spot.y + spot.height / 2.0 - top)
  tab.finger_up()
}

fn expect_still_through_two_taps(tab: BrowserTab, target: Str) {
  (before, spot) = (desk(tab), tab.bounding_box(target))
  for _ in 0..2 {
    tap_at(tab, spot)
    expect desk(tab) == before
  }
}

test "on a phone, a second tap takes a pick back, or spells out a hint" {
  set_time_limit(120s)
  tab = open_sized("green-1", 390, 800)
  scroll_to(tab, css(".cards"), 0.0)
  expect_still_through_two_taps(tab, "Arcade draws 1 A")
  expect marks(tab).is_empty() and tab.is_enabled("Undo")
  expect_still_through_two_taps(tab, "Get a hint")
  expect marks(tab).is_empty()
  expect tab.texts(css(".hint p")) == [
    "If Arcade were on Red, then at 6:25 Arcade would be behind Red, which blew, but it stayed lit.",
  ]
}

test "at the page's end on a tablet, a second tap takes a pick back" {
  set_time_limit(120s)
  tab = open_sized("green-1", 768, 1024)
  scroll_to_end(tab)
  expect_still_through_two_taps(tab, "Burger draws 4 A")
  expect marks(tab).is_empty() and tab.is_enabled("Undo")
}

test "at the page's end in a wide window, a pick, Undo, a hint and Dismiss move nothing" {
  set_time_limit(120s)
  tab = open_sized("carnival-1", 1400, 900)
  scroll_to_end(tab)
  before = desk(tab)
  for target in ["Burger draws 6 A", "Undo", "Get a hint", "Dismiss"] {
    tab.click(target)
    expect desk(tab) == before
  }
}
