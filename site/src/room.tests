// These hold the constants to the page that app.css really lays out.
import test_tabs { css, open_tab }
import ./playing { open_sized }

with test_tabs

test "the picture has the width that's reckoned, on both sides of each change of layout" {
  set_time_limit(120s)
  tab = open_tab("/")
  for width in [two_columns_from - 1, two_columns_from, widest_page, widest_page + 100] {
    tab.resize(width, 800)
    expect tab.bounding_box(css(".stage")).width == F64(width_in(width))
  }
}

test "the caption has its extra room at just the widths where that's allowed for" {
  set_time_limit(120s)
  tab = open_tab("/")
  totals = [two_columns_from - 1, two_columns_from, short_caption_from - 1, short_caption_from].map(
    width => {
      tab.resize(width, 800)
      tab.bounding_box(css(".caption")).height + F64(height_in(width, 800, 4))
    }
  )
  expect totals.min() == totals.max()
}

test "the height that's reckoned leaves the toolbar just above the foot of a wide window" {
  set_time_limit(120s)
  tab = open_sized(each("green-1", "market-1", "carnival-1"), 1400, 800)
  reckoned = F64(height_in(1400, 800, tab.count(css(".stall-card"))))
  expect (tab.bounding_box(css(".scene")).height - reckoned).abs() < 3.0
  toolbar = tab.bounding_box(css(".toolbar"))
  expect 770.0 <= toolbar.y + toolbar.height <= 800.0
}
