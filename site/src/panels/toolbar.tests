import test_tabs { css, open_tab, role }
import ../playing {
  caption, choose_level, crossed, empty_cards, fill_in, settled, solve_first_fair,
}

with test_tabs

test "Undo and Redo go back and forth a mark at a time" {
  tab = open_tab("/")
  expect tab.is_disabled("Undo") and tab.is_disabled("Start over")
  fill_in(tab, "Magic", "Red", 2)
  tab.click("Undo")
  expect settled(tab, "Magic") == ["Red"]
  tab.click("Redo")
  expect settled(tab, "Magic") == ["Red", "2"] and tab.is_disabled("Redo")
}

test "starting a solved fair over locks its switches, and can be undone" {
  tab = open_tab("/")
  solve_first_fair(tab)
  empty_cards(tab)
  expect not tab.is_visible("Case closed") and tab.count(css(".option[aria-pressed=true]")) == 0
  tab.click("Undo")
  expect tab.is_visible("Case closed")
}

test "Undo doesn't carry one fair's notes into another" {
  tab = open_tab("/")
  fill_in(tab, "Magic", "Red", 2)
  choose_level(tab, :market)
  expect tab.is_disabled("Undo")
}

test "Start over can still be undone after choosing the fair that's already open" {
  tab = open_tab("/")
  fill_in(tab, "Magic", "Red", 2)
  empty_cards(tab)
  choose_level(tab, :green)
  expect tab.address() == "/?fair=green-1" and not tab.is_disabled("Undo")
  tab.click("Undo")
  expect settled(tab, "Magic") == ["Red", "2"]
}

type Detour = same_level | same_number | close_picker | hint | turn_page | swap_tool | open_twin

test "whatever leaves the fair and its notes alone leaves Undo and Redo alone" {
  tab = open_tab("/")
  fill_in(tab, "Magic", "Red", 2)
  tab.click("Undo")
  detour = Detour.all[each(0..Detour.all.size)]
  if detour is :same_level | :same_number | :close_picker { tab.click("Village Green No. 1") }
  match detour {
    :same_level => choose_level(tab, :green)
    :same_number => tab.click("Go")
    :close_picker => tab.click("Close")
    :hint => tab.press("h")
    :turn_page => tab.press(".")
    :swap_tool => tab.press("x")
    :open_twin => open_tab("/?fair=green-1").close()
  }

  expect tab.is_enabled(role(:button, "Undo")) and tab.is_enabled("Redo")
  tab.click("Redo")
  expect settled(tab, "Magic") == ["Red", "2"]
}

test "Undo is lost to another tab's work on the same fair, but not on another" {
  tab = open_tab("/")
  tab.click("Magic is on Red")
  open_tab("/?fair=market-1").click(css(".stall-card:first-child .cord-2"))
  expect not tab.is_disabled("Undo")
  open_tab("/?fair=green-1").click("Magic draws 2 A")
  expect tab.is_disabled("Undo")
}

test "each shortcut does what its label says" {
  tab = open_tab("/")
  tab.press(".")
  expect caption(tab).starts_with("6:45")
  tab.press(",")
  expect caption(tab).starts_with("6:25")
  tab.press("x")
  tab.click("Magic draws 1 A")
  expect crossed(tab, "Magic") == ["1"]
  tab.press("ctrl+z")
  expect crossed(tab, "Magic").is_empty()
  tab.press("ctrl+shift+z")
  expect crossed(tab, "Magic") == ["1"]
  tab.press("h")
  expect tab.is_visible("Tell me more")
}

test "the tool in hand is the one that's pressed, and its shortcut swaps both ways" {
  tab = open_tab("/")
  for tool in ["Pick", "Cross out", "Pick"] {
    expect tab.texts(css(".segmented [aria-pressed=true]")) == ["{tool}"]
    tab.press("x")
  }
}

test "the keys that write in the notebook do nothing once the fair is solved" {
  tab = open_tab("/")
  solve_first_fair(tab)
  tab.press("ctrl+z")
  expect tab.is_visible("Case closed")
}
