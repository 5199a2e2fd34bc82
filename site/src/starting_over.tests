import test_tabs { BrowserTab, css, open_tab, role }
import ./playing {
  choose_level, empty_cards, fill_in, lights, mark_in_other_tab, marks, refusal, saved_text,
  settled, solve_first_carnival, solve_first_fair,
}

with test_tabs

fn question(tab: BrowserTab) -> Text { tab.texts(css("dialog h2")).join("") }

test "a stray tap on Start over loses nothing, even after a reload" {
  set_time_limit(120s)
  tab = open_tab("/?fair=carnival-1")
  solve_first_carnival(tab)
  tab.click("Start over")
  tab.reload()
  expect tab.is_visible("Case closed")
}

test "in free play, Enter keeps the notes and the switches, and agreeing is one step of Undo" {
  set_time_limit(120s)
  tab = open_tab("/?fair=carnival-1")
  solve_first_carnival(tab)
  tab.click(role(:switch, "Sushi"))
  switched = lights(tab)
  tab.click("Start over")
  expect question(tab) == "Start Grand Carnival No. 1 over?" and tab.is_focused("Keep my notes")
  tab.press("enter")
  expect question(tab) == "" and tab.is_visible("Case closed") and lights(tab) == switched
  expect tab.is_focused("Start over")

  empty_cards(tab)
  expect marks(tab).is_empty() and not tab.is_visible("Case closed")
  expect (saved_text(tab) else "").contains(`"solved":["carnival-1"]`)
  tab.click("Undo")
  expect tab.is_visible("Case closed")
}

fn tab_with_pick() -> BrowserTab {
  tab = open_tab("/")
  tab.click("Arcade draws 3 A")
  tab
}

test "while it's asking no key of the game's does anything, and declining changes nothing" {
  tab = tab_with_pick()
  tab.click("Magic draws 2 A")
  tab.click("Undo")
  before = (tab.screen(), saved_text(tab))
  tab.click("Start over")
  expect question(tab) == "Start Village Green No. 1 over?"
  tab.press(each("l", "ctrl+z", "ctrl+shift+z", "h", "x", ",", "."))
  tab.press(each("escape", "enter"))
  expect (tab.screen(), saved_text(tab)) == before
  expect marks(tab) == ["3"] and tab.is_focused("Start over")
}

test "nor does a key that's pressed after a click on a message has taken the focus away" {
  set_time_limit(120s)
  tab = tab_with_pick()
  tab.press("l")
  before = marks(tab)
  tab.click("Start over")
  tab.click("Dismiss")
  tab.press("ctrl+z")
  tab.click("Keep my notes")
  expect marks(tab) == before
}

test "agreeing is refused if another tab has changed the notes, whether or not this one heard" {
  tab = tab_with_pick()
  tab.click("Start over")
  mark_in_other_tab(tab, "green-1", ["Burger draws 4 A"], is_heard: each(true, false))
  tab.click("Empty the cards")
  expect tab.is_visible(refusal) and marks(tab) == ["3", "4"]
  tab.reload()
  expect marks(tab) == ["3", "4"]
  empty_cards(tab)
  expect marks(tab).is_empty()
}

test "a second tab's mark stops it only if that's on the same fair" {
  tab = tab_with_pick()
  tab.click("Start over")
  is_same = each(true, false)
  open_tab("/?fair=green-{if is_same { 1 } else { 2 }}").click("Burger draws 4 A")
  tab.click("Empty the cards")
  expect tab.is_visible(refusal) == is_same
  tab.reload()
  expect marks(tab).size == if is_same { 2 } else { 0 }
}

test "starting a solved fair over locks its switches, and can be undone" {
  tab = open_tab("/")
  solve_first_fair(tab)
  empty_cards(tab)
  expect not tab.is_visible("Case closed") and tab.count(css(".option[aria-pressed=true]")) == 0
  tab.click("Undo")
  expect tab.is_visible("Case closed")
}

test "Start over can still be undone after choosing the fair that's already open" {
  tab = open_tab("/")
  fill_in(tab, "Magic", "Red", 2)
  empty_cards(tab)
  choose_level(tab, :green)
  expect tab.address() == "/?fair=green-1" and not tab.is_disabled("Undo")
  tab.click("Undo")
  expect settled(tab, "Magic") == ["Red", "2"]
}

test "the question says what will be lost, before and after the hardest level is solved" {
  set_time_limit(120s)
  tab = open_tab("/?fair=carnival-1")
  tab.click("Burger draws 1 A")
  tab.click("Start over")
  expect tab.texts(css("dialog p")) == ["This empties the cards."]
  tab.click("Keep my notes")
  solve_first_carnival(tab)
  expect tab.is_visible("Case closed") and tab.texts(css(".notice button")) == ["Next fair"]
  tab.click("Start over")
  expect tab.texts(css("dialog p"))
    == ["This empties the cards and ends free play. The fair will still count as solved."]
}
