import test_tabs { BrowserTab, css, open_blank_tab, open_tab }
import ../playing { choose_level, is_whole, lights, open_sized, scroll_to, settled, solve_all_but }

with test_tabs

// Picks up Magic's lead, and holds it over the Red box.
fn hold_over_red(tab: BrowserTab) {
  tab.hover(css(".stall-2 .handle"))
  tab.pointer_down()
  tab.hover(css(".fuse-box.cord-1"))
  expect tab.count(css(".held-lead.cord-1")) == 1
}

test "dropping a lead on a box picks that cord, and doing it twice doesn't take it back" {
  tab = open_tab("/")
  tab.resize(each(700, 1400), 900)
  for _ in 0..2 {
    hold_over_red(tab)
    tab.pointer_up()
    expect settled(tab, "Magic") == ["Red"] and tab.count(css(".held-lead")) == 0
  }
}

test "a lead that's dropped elsewhere, or let go with Escape, changes nothing" {
  tab = open_tab("/")
  tab.click("Magic is on White")
  hold_over_red(tab)
  match each(0..3) {
    0 => tab.hover(css(".stall-0 .handle"))
    1 => tab.hover(css("h1"))
    else => tab.press("escape")
  }

  tab.pointer_up()
  expect settled(tab, "Magic") == ["White"] and tab.count(css(".held-lead")) == 0
}

test "the drag that solves the puzzle doesn't flip a switch" {
  tab = open_tab("/")
  solve_all_but(tab, "Ramen")
  tab.click("Ramen draws 3 A")
  tab.drag(css(".stall-3 .handle"), css(".fuse-box.cord-1"))
  expect tab.is_visible("Case closed") and lights(tab) == ["lit", "off", "lit", "off"]
}

test "a touch that's interrupted leaves no lead in the air" {
  tab = open_blank_tab()
  tab.add_touch_screen()
  tab.visit("/")
  tab.finger_down(css(".stall-2 .handle"), 30.0, 60.0)
  tab.finger_move(css(".stall-2 .handle"), 33.0, 60.0)
  expect tab.count(css(".held-lead")) == 1
  tab.cancel_touch()
  expect tab.count(css(".held-lead")) == 0 and settled(tab, "Magic").is_empty()
}

test "a second finger doesn't take, move or drop the first one's lead" {
  tab = open_blank_tab()
  tab.add_touch_screen()
  tab.visit("/")
  tab.finger_down(css(".stall-2 .handle"), 30.0, 60.0)
  tab.finger_move(css(".stall-2 .handle"), 33.0, 60.0)
  lead = tab.attribute(css(".held-lead > path"), "d")
  expect lead is not none

  tab.finger_down(css(".stall-0 .handle"), 30.0, 60.0, finger: 2)
  tab.finger_move(css(".stall-0 .handle"), 33.0, 60.0, finger: 2)
  tab.finger_up(finger: 2)
  expect tab.attribute(css(".held-lead > path"), "d") == lead
}

test "a held lead hangs from the stall that it was taken from" {
  tab = open_tab("/")
  tab.resize(1440, 802)
  hold_over_red(tab)
  expect (tab.attribute(css(".held-lead > path"), "d") else "").starts_with("M 600 ")
}

test "a held lead is let go if the fair is solved meanwhile, or another is opened" {
  tab = open_tab("/")
  tab.resize(1440, 802)
  solve_all_but(tab, "Ramen")
  tab.click("Ramen is on Red")
  hold_over_red(tab)
  if each(false, true) {
    tab.press_in("Ramen draws 3 A", "enter")
    expect tab.is_visible("Case closed")
  } else {
    choose_level(tab, :market, input: :keyboard)
    expect tab.is_visible("Market Street No. 1")
  }

  expect tab.count(css(".held-lead")) == 0
}

test "a reason that outgrows its room is whole, and a lead still lands in the shorter picture" {
  set_time_limit(120s)
  tab = open_sized("carnival-1", 600, 900)
  (picture, stage) = (tab.bounding_box(css(".scene")), tab.bounding_box(css(".stage")))
  for stall in ["Burger", "Karaoke"] { tab.click("{stall} draws 3 A") }
  expect is_whole(tab, css(".remark"), css(".caption"))
  expect tab.bounding_box(css(".scene")).height < picture.height - 15.0
  expect tab.bounding_box(css(".stage")).height == stage.height

  // The box's top edge is where a slip in the scale would miss it.
  scroll_to(tab, css("html"), 0.0)
  tab.hover(css(".stall-0 .handle"))
  tab.pointer_down()
  tab.point_at(css(".fuse-box.cord-3 .case"), 30.0, 2.0)
  tab.pointer_up()
  expect settled(tab, "Burger") == ["G", "3"]
}
