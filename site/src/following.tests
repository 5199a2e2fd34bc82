// Follow the lights, as a player uses it.
import test_tabs { BrowserTab, css, open_tab }
import ./playing {
  caption, crossed, entries_marked, is_whole, meters, pick_true_loads, reason, saved_text, settled,
  solve_first_fair,
}

with test_tabs

const button = "Follow the lights"

// Each card that has a crossing, as in "Burger: Red Green".
fn crossings(tab: BrowserTab) -> List<Text> {
  tab.texts(css(".stall-card:has(.crossed) h3"))
    .map(stall => "{stall}: {crossed(tab, stall).join(" ")}")
}

fn open_cords(tab: BrowserTab, stall: Str) -> List<Text> {
  tab.texts(css(".stall-card[aria-label={stall}] .cord:not(.passed-over)"))
}

// Whether a message is showing, in a place where a screen reader gets it.
fn is_announced(tab: BrowserTab, message: Str) -> Bool {
  tab.is_visible(message) and tab.count(css("[aria-live]"), showing: message) == 1
}

fn showing(code: Str, time: Str) -> BrowserTab {
  tab = open_tab("/?fair={code}")
  tab.click(time)
  tab
}

test "one press settles every cord of the first fair, and is one step for Undo and Redo" {
  tab = showing("green-1", "6:25")
  tab.click(each("Pick", "Cross out"))
  tab.click(button)
  expected: List<Text> = ["Arcade: Red", "Burger: White", "Magic: Red", "Ramen: White"]
  expect crossings(tab) == expected
  expect tab.texts(css(".option[aria-pressed=true]")) == ["White", "Red", "White", "Red"]
  expect is_announced(tab, "Crossed out 4 cords for 6:25.")
  expect tab.is_disabled(button) and caption(tab).starts_with("6:25")
  tab.click("7:00")
  expect meters(tab)[1] == "carrying 1–4 A"
  tab.click("Undo")
  expect crossings(tab).is_empty() and tab.is_disabled("Undo") and tab.is_disabled("Start over")
  tab.click("Redo")
  expect crossings(tab) == expected and tab.is_disabled("Redo")
}

test "with nothing to do it's disabled, and no key changes or says anything" {
  set_time_limit(120s)
  (code, time) = each(("green-1", "6:45"), ("green-1", "6:00"), ("carnival-1", "6:00"))
  tab = showing(code, time)
  expect tab.is_disabled(button)
  before = tab.screen()
  tab.press("l")
  tab.focus(button)
  tab.press("enter")
  expect tab.screen() == before and crossings(tab).is_empty() and tab.is_disabled("Undo")
}

test "a press that has nothing to do costs no Redo and no hint" {
  tab = showing("green-1", "6:25")
  tab.press("l")
  tab.click("Undo")
  tab.click("Get a hint")
  tab.click("6:45")
  tab.press("l")
  expect tab.is_enabled("Redo") and tab.is_visible("Tell me more")
  tab.click("6:25")
  tab.press("l")
  expect not tab.is_visible("Tell me more")
}

test "each press counts only what's new, is undone by itself, and is saved" {
  set_time_limit(120s)
  tab = showing("carnival-1", "8:00")
  tab.press("l")
  first: List<Text> = ["Burger: R G", "Magic: R G", "Popcorn: W B P", "Sushi: W B P"]
  expect crossings(tab) == first and is_announced(tab, "Crossed out 10 cords for 8:00.")
  tab.click("9:00")
  tab.press("l")
  expect crossings(tab)
    == ["Burger: W R G", "Coffee: W R G", "Magic: R B G P", "Popcorn: W B P", "Sushi: W B P"]
  expect settled(tab, "Magic") == ["W"] and is_announced(tab, "Crossed out 6 cords for 9:00.")
  tab.click("Undo")
  expect crossings(tab) == first
  tab.reload()
  expect crossings(tab) == first
  tab.click("6:00")
  expect tab.is_disabled(button)
}

test "the player's marks stay, and cords that a pick passed over are crossed out too" {
  set_time_limit(120s)
  tab = showing("carnival-1", "6:25")
  tab.click("Coffee is on Blue")
  tab.click("Coffee draws 4 A")
  tab.right_click("Gelato draws 6 A")
  tab.click(button)
  expect crossings(tab) == ["Burger: W R G", "Coffee: W R G", "Gelato: W R G 6"]
  expect settled(tab, "Coffee") == ["B", "4"] and is_announced(tab, "Crossed out 9 cords for 6:25.")
  tab.click("Coffee is on Blue")
  expect open_cords(tab, "Coffee") == ["B", "P"]
}

test "a pick that disagrees is crossed out, and one Undo brings it back" {
  tab = showing("green-1", "6:25")
  tab.click("Burger is on White")
  expect entries_marked(tab, "clashes").has("6:25")
  tab.click(button)
  expect crossed(tab, "Burger") == ["White"] and settled(tab, "Burger") == ["Red"]
  expect entries_marked(tab, "clashes").is_empty()
  tab.click("Undo")
  expect crossings(tab).is_empty() and settled(tab, "Burger") == ["White"]
}

test "a card never loses its last cord, and the entry's cross says what's wrong" {
  tab = showing("green-1", "6:25")
  tab.right_click("Burger is on Red")
  tab.click(button)
  expect crossings(tab) == ["Arcade: Red", "Burger: Red", "Magic: Red", "Ramen: White"]
  expect is_announced(tab, "Crossed out 3 cords for 6:25.") and tab.is_disabled(button)
  expect reason(tab).contains("Burger wouldn’t be behind Red")
  tab.right_click("Burger is on Red")
  tab.click(button)
  expect settled(tab, "Burger") == ["Red"]
}

test "a press can solve the fair, and free play has neither the button nor the key" {
  tab = showing("green-1", "6:25")
  pick_true_loads(tab)
  tab.click(button)
  expect tab.is_visible("Case closed") and is_announced(tab, "Crossed out 4 cords for 6:25.")
  tab.reload()
  expect tab.is_visible("Case closed") and not tab.is_visible(button)
  expect (saved_text(tab) else "").contains(`"solved":["green-1"]`)
}

test "in free play, L leaves alone the cords that the picks passed over" {
  tab = showing("green-1", "6:25")
  solve_first_fair(tab)
  before = (tab.screen(), saved_text(tab))
  tab.press("l")
  expect (tab.screen(), saved_text(tab)) == before
}

test "it works on the narrowest phone, and a crossing can be taken back by hand" {
  set_time_limit(120s)
  tab = showing("carnival-1", "6:45")
  tab.resize(320, 700)
  tab.click("Cross out")
  tab.click(button)
  expect is_whole(tab, button, css(".toolbar"))
  expect not tab.overflows_horizontally(css("html"))
  expect crossings(tab) == ["Burger: W R B G", "Coffee: P", "Karaoke: W R B G", "Popcorn: P"]
  expect settled(tab, "Burger") == ["P"] and settled(tab, "Karaoke") == ["P"]
  expect is_announced(tab, "Crossed out 10 cords for 6:45.")
  tab.click("Coffee is on Purple")
  expect open_cords(tab, "Coffee") == ["W", "R", "B", "G", "P"] and tab.is_enabled(button)
  tab.click(button)
  expect crossed(tab, "Coffee") == ["P"] and is_announced(tab, "Crossed out 1 cord for 6:45.")
}

test "L in the sheet's list of stalls is left to find Lemonade" {
  set_time_limit(120s)
  tab = showing("carnival-1", "6:45")
  tab.press_in("Show the sums of", "l")
  expect crossings(tab).is_empty() and tab.is_enabled(button)
}
