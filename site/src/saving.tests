// Saving the notes: across reloads and tabs, when it fails, and when they can't be read.
import test_tabs { BrowserTab, css, open_blank_tab, open_tab, role, wait }
import ./playing {
  crossed, empty_cards, fill_in, go_to, mark_in_other_tab, marks, notes_key, open_copy, refusal,
  settled, solve_first_fair,
}

with test_tabs

test "notes outlast a reload, and each fair has its own" {
  tab = open_tab("/")
  fill_in(tab, "Magic", "Red", 2)
  tab.right_click("Ramen draws 1 A")
  tab.visit("/?fair=green-2")
  expect tab.count(css(".option[aria-pressed=true], .option.crossed")) == 0
  tab.visit("/?fair=green-1")
  expect settled(tab, "Magic") == ["Red", "2"] and crossed(tab, "Ramen") == ["1"]
}

test "two tabs keep each other's notes, on one fair or on two" {
  (first, second, third) = (open_tab("/"), open_tab("/"), open_tab("/?fair=market-1"))
  first.click("Magic is on White")
  third.click(css(".stall-card:first-child .cord-2"))
  second.click("Magic draws 2 A")
  expect settled(first, "Magic") == ["White", "2"] and settled(second, "Magic") == ["White", "2"]
  third.reload()
  expect third.texts(css(".option[aria-pressed=true]")) == ["Blue"]
}

test "a tab that hasn't heard of another's notes doesn't write over them" {
  tab = open_tab("/")
  mark_in_other_tab(tab, "green-1", ["Arcade is on White", "Arcade draws 3 A"])
  tab.click("Ramen is on Red")
  tab.reload()
  expect settled(tab, "Arcade") == ["White", "3"]
}

type Writing = pick | cross | hint | lights | undo | redo | start_over

fn write_by(tab: BrowserTab, writing: Writing) {
  match writing {
    :pick => tab.click("Ramen is on Red")
    :cross => tab.right_click("Ramen draws 1 A")
    :hint => for label in ["Get a hint", "Tell me more", "Write that down"] { tab.click(label) }
    :lights => tab.click("Follow the lights")
    :undo => tab.press("ctrl+z")
    :redo => tab.press("ctrl+shift+z")
    :start_over => empty_cards(tab)
  }
}

// Returns a tab on the first fair, with a step to undo and one to redo, and a second tab. That has
// put the first stall of this fair on White, and the first tab hasn't heard.
fn tabs_out_of_step(code: Str) -> (BrowserTab, BrowserTab) {
  tab = open_tab("/")
  fill_in(tab, "Magic", "White", 2)
  tab.press("ctrl+z")
  (tab, mark_in_other_tab(tab, code, [css(".stall-card:first-child .cord-0")]))
}

test "no way of writing erases notes that the tab hasn't seen, and nor does Undo afterward" {
  set_time_limit(120s)
  (tab, other) = tabs_out_of_step("green-1")
  write_by(tab, Writing.all[each(0..Writing.all.size)])
  expect marks(tab) == ["White", "White"]
  expect tab.is_visible(refusal)
  expect not tab.has_text(css("body"), "Crossed out 4 cords")
  tab.press("ctrl+z")
  tab.reload()
  expect marks(tab) == marks(other)
}

test "unseen notes on another fair are kept, and don't get in the way" {
  set_time_limit(120s)
  (tab, _) = tabs_out_of_step("green-2")
  write_by(tab, Writing.all[each(0..Writing.all.size)])
  written = marks(tab)
  expect written != ["White"]
  tab.reload()
  expect marks(tab) == written
  tab.visit("/?fair=green-2")
  expect marks(tab) == ["White"]
}

test "a fair can be finished even if the browser won't save anything" {
  tab = open_tab("/")
  tab.set_storage_full(true)
  solve_first_fair(tab)
  expect tab.is_visible("Case closed")
}

test "a tab that couldn't save goes on taking marks, whatever another tab saves" {
  tab = open_tab("/")
  tab.set_storage_full(true)
  tab.click("Ramen is on Red")
  tab.set_storage_full(false)
  open_tab("/?fair={each("green-1", "green-2")}").click(css(".stall-card:first-child .cord-0"))
  tab.click("Magic draws 2 A")
  expect marks(tab) == ["2", "Red"]
}

fn is_warned(tab: BrowserTab) -> Bool { tab.count(role(:alert), showing: "saved") > 0 }

fn dismiss_all(tab: BrowserTab) {
  while tab.is_visible("Dismiss") { tab.click("Dismiss") }
}

// Returns a tab that saved one mark and couldn't save a second. The browser has room again.
fn tab_after_failed_save() -> BrowserTab {
  tab = open_tab("/?fair=green-1")
  tab.click("Ramen is on Red")
  expect not is_warned(tab)
  tab.set_storage_full(true)
  tab.click("Magic draws 2 A")
  expect is_warned(tab)
  dismiss_all(tab)
  tab.set_storage_full(false)
  tab
}

test "a tab that can't save since another has done so goes on warning" {
  tab = tab_after_failed_save()
  other = open_tab("/?fair=green-2")
  other.click("Burger is on White")
  tab.click("Arcade draws 3 A")
  expect marks(tab) == ["3", "2", "Red"] and is_warned(tab)
  other.reload()
  expect settled(other, "Burger") == ["White"] and not is_warned(other)
}

test "once there's room, the next mark saves them all, and the warning goes" {
  tab = tab_after_failed_save()
  tab.click("Arcade draws 3 A")
  expect not is_warned(tab)
  tab.reload()
  expect marks(tab) == ["3", "2", "Red"]
}

type Load = Int where 1 <= it <= 4
type Mishap = calm | full | room | other_fair | same_fair | garbled | reloaded
type Deed = nothing | pick(Load) | cross | undo | start_over | visit_another_fair
type Session = List<(Mishap, Deed)> where it.size <= 8

fn befall(tab: BrowserTab, mishap: Mishap) {
  match mishap {
    :calm => {}
    :full | :room => tab.set_storage_full(mishap == :full)
    :other_fair | :same_fair => {
      other = open_tab("/?fair=green-{if mishap == :same_fair { 1 } else { 2 }}")
      other.click("Burger is on White")
      other.close()
    }
    :garbled => tab.store(:local, notes_key, "\{broken")
    :reloaded => tab.reload()
  }
}

fn carry_out(tab: BrowserTab, deed: Deed) {
  match deed {
    :nothing => {}
    :pick(load) => tab.click("Magic draws {load} A")
    :cross => tab.right_click("Ramen is on Red")
    :undo => tab.press("ctrl+z")
    :start_over => if tab.is_enabled("Start over") { empty_cards(tab) }
    :visit_another_fair => for number in [2, 1] { go_to(tab, number) }
  }
}

fn marks_on_both_fairs(tab: BrowserTab) -> List<List<Text>> {
  first = marks(tab)
  go_to(tab, 2)
  [first, marks(tab)]
}

// Plays these turns, and compares the tab with a fresh page that has only what was stored.
fn expect_honest_warning(turns: [(Mishap, Deed)]) {
  tab = open_tab("/?fair=green-1")
  for (mishap, deed) in turns {
    befall(tab, mishap)
    carry_out(tab, deed)
    dismiss_all(tab)
  }

  fresh = open_copy(tab, "green-1")
  was_warned = is_warned(tab)
  (shown, kept) = (marks_on_both_fairs(tab), marks_on_both_fairs(fresh))
  if was_warned {
    expect shown != kept
  } else {
    for fair in 0..2 { expect shown[fair] == kept[fair] or shown[fair].is_empty() }
  }
}

test "whatever happens, the page warns just when a reload would lose notes" (turns: Session) {
  set_time_limit(120s)
  expect_honest_warning(turns)
}

test "the warning is for any fair's notes, even those that another tab made" {
  expect_honest_warning([(:other_fair, :nothing), (:garbled, :nothing)])
}

test "marks whose saved text has been garbled count as unsaved, until the next mark" {
  tab = open_tab("/")
  tab.click("Ramen is on Red")
  befall(tab, :garbled)
  expect marks(tab) == ["Red"] and is_warned(tab)
  tab.click("Magic draws 2 A")
  expect not is_warned(tab)
  tab.reload()
  expect marks(tab) == ["2", "Red"]
}

test "a full browser brings no warning unless there are notes to lose" {
  tab = open_tab("/")
  tab.click("Ramen is on Red")
  tab.set_storage_full(true)
  tab.visit("/?fair=market-1")
  expect not is_warned(tab)
  tab.click(css(".stall-card:first-child .cord-0"))
  expect is_warned(tab)
  tab.click("Undo")
  expect not is_warned(tab)
}

test "the warning stays on another fair, and in free play" {
  tab = open_tab("/")
  tab.set_storage_full(true)
  solve_first_fair(tab)
  dismiss_all(tab)
  expect tab.is_visible("Case closed") and is_warned(tab)
  tab.click("Next fair")
  expect marks(tab).is_empty() and is_warned(tab)
}

test "at any size, the warning stays in view, clear of a hint, and at the top it covers nothing" {
  set_time_limit(120s)
  tab = open_tab("/?fair=carnival-1")
  tab.set_storage_full(true)
  tab.click("Burger is on White")
  tab.click("Get a hint")
  for (width, height) in [(320, 568), (740, 360), (820, 1100), (1280, 760)] {
    tab.resize(width, height)
    for distance in [5000.0, -5000.0] {
      tab.scroll_by(css(".hint"), 0.0, distance)
      panel = tab.bounding_box(role(:alert))
      expect panel.y >= 0.0 and panel.y + panel.height <= F64(height)
      expect not panel.overlaps(tab.bounding_box(css(".hint")))
    }

    warning = tab.bounding_box(role(:alert))
    expect not tab.bounding_boxes(css("header, main")).any(part => part.overlaps(warning))
    expect not tab.overflows_horizontally(css("html"))
  }
}

test "saved text that can't be read is no obstacle" {
  tab = open_tab("/")
  tab.store(:local, notes_key, "not what was saved")
  tab.reload()
  solve_first_fair(tab)
  expect tab.is_visible("Case closed")
}

const fresh_start = "Your saved notes couldn’t be read, so the page has started afresh."

fn tab_with_saved_text(text: Str, is_full: Bool = false) -> BrowserTab {
  tab = open_blank_tab()
  tab.store(:local, notes_key, text)
  tab.set_storage_full(is_full)
  tab.visit("/")
  tab
}

test "notes that can't be read are reported, on that visit only" {
  tab = tab_with_saved_text("\{broken")
  expect marks(tab).is_empty() and tab.is_visible(fresh_start)
  tab.click("Ramen is on Red")
  tab.reload()
  expect settled(tab, "Ramen") == ["Red"] and not tab.is_visible(fresh_start)
}

test "a first visit has neither the message nor the warning" {
  tab = open_blank_tab()
  tab.set_storage_full(each(false, true))
  tab.visit("/")
  expect not tab.is_visible(fresh_start) and not is_warned(tab)
}

test "any text that can't be read is reported once, even if there's no room to set it aside" {
  text = each("", "null", "[]", `{"latest":"green-1","notebooks":{"gre`, `{"solved":[1]}`)
  tab = tab_with_saved_text(text, is_full: each(false, true))
  expect tab.is_visible(fresh_start)
  expect not open_tab("/").is_visible(fresh_start)
  tab.reload()
  expect not tab.is_visible(fresh_start)
}

test "the report stays until it's dismissed, and new marks are saved once there's room" {
  is_full = each(false, true)
  tab = tab_with_saved_text("\{broken", is_full)
  expect tab.stored(:local, "street-fair.unread") == if is_full { none } else { some("\{broken") }
  tab.set_storage_full(false)
  tab.click("Ramen is on Red")
  go_to(tab, 2)
  wait(10m)
  expect tab.is_visible(fresh_start)
  tab.click("Dismiss")
  go_to(tab, 1)
  expect not tab.is_visible(fresh_start) and not is_warned(tab)
  tab.reload()
  expect marks(tab) == ["Red"]
}
