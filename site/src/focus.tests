// Where the keyboard's focus goes when what had it is removed or disabled.
import test_tabs { BrowserTab, css, open_tab, role, wait }
import ./playing { caption, empty_cards, marks, open_sized, pick_true_loads }

with test_tabs

// Asking about layout moves a test to Chromium, where the focus is real.
fn in_chromium(code: Str) -> BrowserTab {
  tab = open_sized(code, 1400, 900)
  expect not tab.overflows_horizontally(css("html"))
  tab
}

test "a hint that closes gives the focus back, and the last Undo keeps it" {
  set_time_limit(120s)
  tab = in_chromium("carnival-1")
  tab.press_in("Get a hint", "enter")
  tab.press("l")
  expect tab.count(css(".crossed")) == 10 and tab.is_focused("Get a hint")
  tab.press_in("Undo", "enter")
  expect marks(tab).is_empty() and tab.is_focused("Undo")
  tab.press_in("Coffee draws 2 A", "enter")
  for key in ["h", "enter", "enter"] { tab.press(key) }
  expect marks(tab).is_empty() and tab.is_focused("Coffee draws 2 A")
}

test "solving by L from a card leaves the focus on the toolbar" {
  set_time_limit(120s)
  tab = in_chromium("green-1")
  pick_true_loads(tab, input: :keyboard)
  tab.press("l")
  expect tab.is_visible("Case closed") and tab.is_focused(css(".toolbar"))
}

test "Follow the lights keeps the focus, or leaves it on the toolbar if the fair is solved" {
  set_time_limit(120s)
  button = "Follow the lights"
  tab = in_chromium("green-1")
  tab.click("6:25")
  tab.focus("Get a hint")
  tab.press("tab")
  tab.press(each("enter", "space", "l"))
  wait(1s)
  expect tab.is_disabled(button) and tab.is_focused(button)
  tab.press("tab")
  expect tab.is_focused(role(:button, "Undo"))

  tab.press("enter")
  pick_true_loads(tab)
  tab.press_in(button, "enter")
  expect tab.is_visible("Case closed") and tab.is_focused(css(".toolbar"))
  tab.press("tab")
  expect tab.is_focused("Everything on")
}

// The moments at which one key can change the most.
type Stage = one_step_each_way | nearly_solved | hint_spelled_out | free_play | started_over

fn tab_at(stage: Stage) -> BrowserTab {
  tab = open_tab("/")
  if stage == :one_step_each_way {
    for chip in ["Arcade draws 1 A", "Ramen draws 4 A"] { tab.click(chip) }
    tab.press("ctrl+z")
    return tab
  }

  pick_true_loads(tab, input: :keyboard)
  if stage == :hint_spelled_out {
    for _ in 0..2 { tab.press("h") }
  }

  if stage is :free_play | :started_over { tab.press("l") }
  if stage == :started_over { empty_cards(tab) }
  tab
}

// One of each kind of control.
const controls: List<Text> = [
  ".current-fair",
  ".caption button:last-child",
  ".diary tbody tr:first-child .time",
  ".sum-sheet li:first-child .sum",
  ".notice summary",
  ".notice .primary",
  ".notice .primary + button",
  ".stall-card:first-child .cord-0",
  ".switchboard label:first-child input",
  ".toolbar > :nth-child(2)",
  ".toolbar [aria-label=Undo]",
  ".toolbar [aria-label=Redo]",
  ".toolbar .end",
  ".toast-dismiss",
]

// Between them, these close a hint in each way, solve the fair, and answer the question both ways.
const runs_of_keys: List<Text> = [
  "enter tab enter",
  "l enter escape",
  "ctrl+z ctrl+shift+z ctrl+shift+z",
  "h enter enter h l",
]

test "wherever the focus is, no key leaves it nowhere" {
  set_time_limit(120s)
  tab = tab_at(Stage.all[each(0..Stage.all.size)])
  present =
    controls.map(selector => css("{selector}:not(:disabled)")).filter(it => tab.is_visible(it))
  tab.focus(present[each(0..present.size)])
  for key in runs_of_keys[each(0..runs_of_keys.size)].words() {
    // Tab may leave the page, so it's only used in the question.
    if key == "tab" and tab.count(css("dialog")) == 0 { break }
    tab.press(key)
    expect tab.count(css(":focus:not(:disabled)")) == 1
  }
}

test "however a hint closes, the focus goes back to where it was, or else to Get a hint" {
  set_time_limit(120s)
  tab = open_tab("/")
  start: Text? = each(some("Magic is on Red"), some("Shortcuts"), some("7:00"), none)
  if start is some(control) { tab.focus(control) }
  tab.press("h")
  expect tab.is_focused("Tell me more")
  match each(0..4) {
    0 => for _ in 0..2 { tab.press("enter") }
    1 => tab.press_in("Dismiss", "enter")
    2 => tab.press("l")
    else => open_tab("/").click("Magic draws 2 A")
  }

  expect tab.count(css(".hint")) == 0 and tab.is_focused(start else "Get a hint")
}

test "a hint that closes leaves the focus alone if that has moved on" {
  tab = open_tab("/")
  tab.press_in("Get a hint", "enter")
  tab.press_in("Magic draws 2 A", "enter")
  expect tab.count(css(".hint")) == 0 and tab.is_focused("Magic draws 2 A")
}

test "a sum is chosen by the keyboard, and the sheet keeps the focus when it leaves" {
  tab = open_tab("/")
  tab.click("Arcade draws 3 A")
  tab.click("Ramen draws 3 A")
  tab.press("ctrl+z")
  first = css(".sum-sheet li:first-child button")
  tab.press_in(first, "enter")
  expect caption(tab).starts_with("6:00") and tab.is_focused(first)
  expect tab.count(css(".sum"), showing: "6:00") == 1
  tab.press("ctrl+shift+z")
  expect tab.count(css(".sum"), showing: "6:00") == 0 and tab.is_focused(css(".sum-sheet"))
}

test "if the sum that had the focus leaves with the hint, Get a hint takes it" {
  tab = open_tab("/")
  for chip in ["Arcade draws 3 A", "Ramen draws 3 A", "Undo"] { tab.click(chip) }
  tab.press_in(css(".sum-sheet li:first-child .sum"), "h")
  tab.press("ctrl+shift+z")
  expect tab.count(css(".hint")) == 0 and tab.is_focused("Get a hint")
}

test "solving moves the focus to the toolbar only if what had it is gone" {
  tab = tab_at(:nearly_solved)
  start = each("6:25", "Get a hint", "Shortcuts", "The sums", "Magic draws 2 A")
  tab.focus(start)
  if each(false, true) { tab.press("h") }
  tab.press("l")
  expect tab.is_visible("Case closed")
  expect tab.is_focused(if start == "6:25" { start } else { css(".toolbar") })
}

test "a button that disables itself keeps the focus, and then does nothing" {
  set_time_limit(120s)
  tab = in_chromium("green-1")
  tab.click("Magic draws 2 A")
  for button in ["Undo", "Redo", "Start over"] {
    tab.press_in(button, "enter")
    if button == "Start over" { tab.press_in("Empty the cards", "enter") }
    before = marks(tab)
    tab.press("enter")
    expect tab.is_disabled(button) and tab.is_focused(button)
    expect marks(tab) == before and tab.count(css("dialog")) == 0
  }
}

test "opening the page takes no focus, but a game's key puts it on the toolbar" {
  tab = tab_at(each(Stage.nearly_solved, Stage.free_play))
  tab.reload()
  expect tab.count(css(":focus")) == 0
  tab.press(".")
  expect tab.is_focused(css(".toolbar"))
}

test "a message that's dismissed gives the focus back, or to the toolbar if it was nowhere" {
  set_time_limit(120s)
  tab = in_chromium("green-1")
  tab.click("Follow the lights")
  was_nowhere = each(false, true)
  if was_nowhere { tab.click(css("h1")) }
  tab.press_in("Dismiss", "enter")
  expect not tab.is_visible("Dismiss")
  expect tab.is_focused(if was_nowhere { css(".toolbar") } else { "Follow the lights" })
}
