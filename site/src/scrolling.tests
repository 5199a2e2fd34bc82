// The cards and the toolbar stay where they are on the screen, and another fair opens at the top.
import test_tabs { BoundingBox, BrowserTab, css, open_tab }
import ./playing {
  card, choose_level, fill_in, go_to, marks, open_sized, reason, scroll_to, scroll_to_end,
  solve_first_carnival, solve_first_fair,
}

with test_tabs

fn desk(tab: BrowserTab) -> List<BoundingBox> { tab.bounding_boxes(css(".cards, .toolbar")) }

// Taps the spot of the window where a control was, whatever is there now.
fn tap_at(tab: BrowserTab, spot: BoundingBox) {
  top = tab.bounding_box(css("html")).y
  tab.finger_down(css("html"), spot.x + spot.width / 2.0, spot.y + spot.height / 2.0 - top)
  tab.finger_up()
}

fn expect_still_through_two_taps(tab: BrowserTab, target: Str) {
  (before, spot) = (desk(tab), tab.bounding_box(target))
  for _ in 0..2 {
    tap_at(tab, spot)
    expect desk(tab) == before
  }
}

test "on a phone, a second tap takes a pick back, or spells out a hint" {
  set_time_limit(120s)
  tab = open_sized("green-1", 390, 800)
  scroll_to(tab, css(".cards"), 0.0)
  expect_still_through_two_taps(tab, "Arcade draws 1 A")
  expect marks(tab).is_empty() and tab.is_enabled("Undo")
  expect_still_through_two_taps(tab, "Get a hint")
  expect marks(tab).is_empty()
  expect tab.texts(css(".hint p")) == [
    "If Arcade were on Red, then at 6:25 Arcade would be behind Red, which blew, but it stayed lit.",
  ]
}

test "at the page's end on a tablet, a second tap takes a pick back" {
  set_time_limit(120s)
  tab = open_sized("green-1", 768, 1024)
  scroll_to_end(tab)
  expect_still_through_two_taps(tab, "Burger draws 4 A")
  expect marks(tab).is_empty() and tab.is_enabled("Undo")
}

test "at the page's end in a wide window, a pick, Undo, a hint and Dismiss move nothing" {
  set_time_limit(120s)
  tab = open_sized("carnival-1", 1400, 900)
  scroll_to_end(tab)
  before = desk(tab)
  for target in ["Burger draws 6 A", "Undo", "Get a hint", "Dismiss"] {
    tab.click(target)
    expect desk(tab) == before
  }
}

test "asking for a hint doesn't move the cards" {
  set_time_limit(120s)
  tab = open_sized("carnival-1", 320, 700)
  scroll_to(tab, card("Karaoke"), 200.0)
  tab.press("h")
  expect tab.is_focused("Tell me more")
  expect (tab.bounding_box(card("Karaoke")).y - 200.0).abs() < 1.0
}

test "a reason that takes the place of the reminder's sums doesn't move the cards" {
  set_time_limit(120s)
  tab = open_sized("carnival-1", 320, 700)
  scroll_to(tab, card("Karaoke"), 400.0)
  before = tab.bounding_box(card("Karaoke"))
  for stall in ["Burger", "Karaoke"] { tab.click("{stall} draws 3 A") }
  expect tab.count(css(".reminder .clashes")) == 1
  expect (tab.bounding_box(card("Karaoke")).y - before.y).abs() < 1.0
}

fn caption_height(tab: BrowserTab) -> F64 { tab.bounding_box(css(".caption")).height }

test "the longest remarks don't move the picture on a phone" {
  set_time_limit(120s)
  tab = open_sized("rain-5", 360, 740)
  before = caption_height(tab)
  fill_in(tab, "Arcade", "White", 1)
  for time in ["6:00", "7:25"] {
    tab.click(time)
    expect reason(tab) != "" and caption_height(tab) == before
  }
}

test "a total of four stalls doesn't move the cards" {
  set_time_limit(120s)
  tab = open_tab("/?fair=carnival-1")
  tab.click("7:45")
  for stall in ["Gelato", "Karaoke", "Lemonade"] { tab.click("{stall} draws 3 A") }
  for (width, height) in [(320, 700), (360, 740), (820, 1100), (1040, 700), (1280, 760)] {
    tab.resize(width, height)
    before = caption_height(tab)
    tab.right_click("Magic draws 1 A")
    expect reason(tab) != "" and caption_height(tab) == before
    tab.click("Undo")
  }
}

type Spot = top | cards_at_foot | cards_at_top | end

fn scroll(tab: BrowserTab, spot: Spot, height: Int) {
  match spot {
    :top => scroll_to(tab, css("html"), 0.0)
    :cards_at_foot => scroll_to(tab, css(".cards"), F64(height) - 100.0)
    :cards_at_top => scroll_to(tab, css(".cards"), 0.0)
    :end => scroll_to_end(tab)
  }
}

// Every kind of deed, by keys, which work wherever the page is scrolled to. Each has a control to
// focus first, or none.
fn tour() -> List<(Text?, Text)> {
  [
    ("Burger draws 6 A", "enter"),  // A sum of 6:45's is spent.
    (none, "ctrl+z"),
    (css(".sum[aria-label^='6:45, Purple']"), "ctrl+shift+z"),  // It leaves with the focus.
    ("Gelato draws 3 A", "enter"),
    ("Karaoke draws 3 A", "enter"),
    ("Lemonade draws 3 A", "enter"),
    ("Magic draws 1 A", "shift+enter"),  // The caption gets a long reason.
    (none, "h"),
    (none, "enter"),  // Tell me more.
    (none, "enter"),  // Erase it.
    (none, "h"),
    (css(".hint .ghost"), "enter"),  // Dismiss.
    ("6:25", "enter"),
    (none, "l"),
  ]
}

// There's a window for each of the layout's widths, and the last is as tall as the page.
test "no mark, Undo, Redo or hint moves the cards, in any window, wherever it's scrolled to" {
  set_time_limit(240s)
  (width, height) = each((320, 568), (600, 400), (900, 1100), (1040, 400), (1400, 1400))
  spot = Spot.all[each(0..Spot.all.size)]
  tab = open_sized("carnival-1", width, height)
  tab.set_reduced_motion(true)
  tab.click("7:45")
  for (control, key) in tour() {
    if control is some(target) { tab.focus(target) }
    scroll(tab, spot, height)
    before = desk(tab)
    tab.press(key)
    expect desk(tab) == before
    if key == "h" {
      hint = tab.bounding_box(css(".hint"))
      expect hint.y >= 0.0 and hint.y + hint.height <= F64(height)
    }
  }
}

test "the space that's kept at the page's end goes when the window's width changes" {
  set_time_limit(120s)
  tab = open_sized("green-1", 1400, 900)
  height = tab.bounding_box(css("html")).height
  tab.resize(390, 800)
  scroll_to_end(tab)
  for key in ["l", "ctrl+z"] { tab.press(key) }
  tab.resize(1400, 900)
  expect tab.bounding_box(css("html")).height == height
}

type Way = next_fair | next_level | by_level | by_number

test "however another fair is opened, it's at the top, with the focus on its name and no gap" {
  set_time_limit(120s)
  (width, height) = each((390, 800), (1400, 500))
  tab = open_sized("green-1", width, height)
  solve_first_fair(tab)
  way = Way.all[each(0..Way.all.size)]
  tab.focus(match way {
    :next_fair => "Next fair"
    :next_level => "Try Market Street"
    :by_level | :by_number => "Village Green No. 1"
  })

  scroll_to_end(tab)
  tab.press("enter")
  expect tab.is_visible("Choose a fair") == (way is :by_level | :by_number)
  if way == :by_level { choose_level(tab, :market) }
  if way == :by_number { go_to(tab, 2, input: :keyboard) }
  opened = tab.bounding_box(css("html"))
  expect opened.y == 0.0 and tab.is_focused(css(".current-fair"))
  tab.reload()
  expect tab.address() != "/?fair=green-1" and tab.bounding_box(css("html")) == opened
}

test "on a phone, the next fair opens at its top, and Tab reaches the diary before the cards" {
  set_time_limit(120s)
  (code, button, name) = each(
    ("carnival-1", "Next fair", "Grand Carnival No. 2"),
    ("green-1", "Try Market Street", "Market Street No. 1"),
  )

  tab = open_sized(code, 390, 800)
  if code == "green-1" { solve_first_fair(tab) } else { solve_first_carnival(tab) }
  scroll_to_end(tab)
  tab.click(button)
  picture = tab.bounding_box(css(".scene"))
  expect tab.bounding_box(name).y >= 0.0 and picture.y + picture.height <= 800.0
  expect tab.is_focused(name)
  for _ in 0..3 { tab.press("tab") }
  expect tab.count(css(".diary :focus")) == 1
}
