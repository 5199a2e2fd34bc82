// Undo and Redo.
import test_tabs { css, open_tab, role }
import ./playing { choose_level, crossed, fill_in, marks, settled }

with test_tabs

test "Undo and Redo go back and forth a mark at a time" {
  tab = open_tab("/")
  expect tab.is_disabled("Undo") and tab.is_disabled("Start over")
  fill_in(tab, "Magic", "Red", 2)
  tab.click("Undo")
  expect settled(tab, "Magic") == ["Red"]
  tab.click("Redo")
  expect settled(tab, "Magic") == ["Red", "2"] and tab.is_disabled("Redo")
}

test "a crossing that's refused is no step and costs no Redo, but a new mark does" {
  tab = open_tab("/")
  tab.right_click("Arcade is on Red")
  tab.click("Magic draws 2 A")
  tab.click("Undo")
  tab.right_click("Arcade is on White")
  expect tab.is_visible("That’s the last one left, and one of them has to be right.")
  expect crossed(tab, "Arcade") == ["Red"] and tab.is_enabled("Redo")
  tab.click("Burger draws 4 A")
  expect tab.is_disabled("Redo")
  for _ in 0..2 { tab.click("Undo") }
  expect marks(tab).is_empty() and tab.is_disabled("Undo")
}

test "Undo doesn't carry one fair's notes into another" {
  tab = open_tab("/")
  fill_in(tab, "Magic", "Red", 2)
  choose_level(tab, :market)
  expect tab.is_disabled("Undo")
}

type Detour = same_level | same_number | close_picker | hint | turn_page | swap_tool | open_twin

test "whatever leaves the fair and its notes alone leaves Undo and Redo alone" {
  tab = open_tab("/")
  fill_in(tab, "Magic", "Red", 2)
  tab.click("Undo")
  detour = Detour.all[each(0..Detour.all.size)]
  if detour is :same_level | :same_number | :close_picker { tab.click("Village Green No. 1") }
  match detour {
    :same_level => choose_level(tab, :green)
    :same_number => tab.click("Go")
    :close_picker => tab.click("Close")
    :hint => tab.press("h")
    :turn_page => tab.press(".")
    :swap_tool => tab.press("x")
    :open_twin => open_tab("/?fair=green-1").close()
  }

  expect tab.is_enabled(role(:button, "Undo")) and tab.is_enabled("Redo")
  tab.click("Redo")
  expect settled(tab, "Magic") == ["Red", "2"]
}

test "Undo is lost to another tab's work on the same fair, but not on another" {
  tab = open_tab("/")
  tab.click("Magic is on Red")
  open_tab("/?fair=market-1").click(css(".stall-card:first-child .cord-2"))
  expect not tab.is_disabled("Undo")
  open_tab("/?fair=green-1").click("Magic draws 2 A")
  expect tab.is_disabled("Undo")
}
