// Where the keyboard's focus goes when what had it is removed or disabled.
import test_tabs { BrowserTab, css, open_tab }
import ./playing { empty_cards, marks, open_sized }

with test_tabs

// Asking about layout moves a test to Chromium, where the focus is real.
fn in_chromium(code: Str) -> BrowserTab {
  tab = open_sized(code, 1400, 900)
  expect not tab.overflows_horizontally(css("html"))
  tab
}

test "a hint that closes gives the focus back, and the last Undo keeps it" {
  set_time_limit(120s)
  tab = in_chromium("carnival-1")
  tab.press_in("Get a hint", "enter")
  tab.press("l")
  expect tab.count(css(".crossed")) == 10 and tab.is_focused("Get a hint")
  tab.press_in("Undo", "enter")
  expect marks(tab).is_empty() and tab.is_focused("Undo")
  tab.press_in("Coffee draws 2 A", "enter")
  for key in ["h", "enter", "enter"] { tab.press(key) }
  expect marks(tab).is_empty() and tab.is_focused("Coffee draws 2 A")
}

fn pick_true_loads(tab: BrowserTab) {
  for (stall, load) in [("Arcade", 3), ("Burger", 4), ("Magic", 2), ("Ramen", 3)] {
    tab.press_in("{stall} draws {load} A", "enter")
  }
}

test "solving by L from a card leaves the focus on the toolbar" {
  set_time_limit(120s)
  tab = in_chromium("green-1")
  pick_true_loads(tab)
  tab.press("l")
  expect tab.is_visible("Case closed") and tab.is_focused(css(".toolbar"))
}

// The moments at which one key can change the most.
type Stage = one_step_each_way | nearly_solved | hint_spelled_out | free_play | started_over

fn tab_at(stage: Stage) -> BrowserTab {
  tab = open_tab("/")
  if stage == :one_step_each_way {
    for chip in ["Arcade draws 1 A", "Ramen draws 4 A"] { tab.click(chip) }
    tab.press("ctrl+z")
    return tab
  }

  pick_true_loads(tab)
  if stage == :hint_spelled_out {
    for _ in 0..2 { tab.press("h") }
  }

  if stage is :free_play | :started_over { tab.press("l") }
  if stage == :started_over { empty_cards(tab) }
  tab
}

// One of each kind of control.
const controls: List<Text> = [
  ".current-fair",
  ".caption button:last-child",
  ".diary tbody tr:first-child .time",
  ".sum-sheet li:first-child .sum",
  ".notice summary",
  ".notice .primary",
  ".notice .primary + button",
  ".stall-card:first-child .cord-0",
  ".switchboard label:first-child input",
  ".toolbar > :nth-child(2)",
  ".toolbar [aria-label=Undo]",
  ".toolbar [aria-label=Redo]",
  ".toolbar .end",
  ".toast-dismiss",
]

// Between them, these close a hint in each way, solve the fair, and answer the question both ways.
const runs_of_keys: List<Text> = [
  "enter tab enter",
  "l enter escape",
  "ctrl+z ctrl+shift+z ctrl+shift+z",
  "h enter enter h l",
]

test "wherever the focus is, no key leaves it nowhere" {
  set_time_limit(120s)
  tab = tab_at(Stage.all[each(0..Stage.all.size)])
  present =
    controls.map(selector => css("{selector}:not(:disabled)")).filter(it => tab.is_visible(it))
  tab.focus(present[each(0..present.size)])
  for key in runs_of_keys[each(0..runs_of_keys.size)].words() {
    // Tab may leave the page, so it's only used in the question.
    if key == "tab" and tab.count(css("dialog")) == 0 { break }
    tab.press(key)
    expect tab.count(css(":focus:not(:disabled)")) == 1
  }
}
