import test_tabs { BoundingBox, BrowserTab, css, role }
import ../playing {
  card, empty_cards, entries_marked, is_whole, open_sized, reason, scroll_to, solve_first_fair,
}

with test_tabs

fn reminded(tab: BrowserTab) -> List<Text> { tab.texts(css(".reminder p")) }

fn on_phone(code: Str) -> BrowserTab { open_sized(code, 320, 700) }

// Whether all of these are whole within the window, and none covers another.
fn are_in_view(tab: BrowserTab, height: Int, targets: [Text]) -> Bool {
  var seen = List<BoundingBox>()
  for target in targets {
    box = tab.bounding_box(target)
    if box.y < 0.0 or box.y + box.height > F64(height) { return false }
    if seen.any(other => other.overlaps(box)) { return false }
    seen.push(box)
  }

  not tab.overflows_horizontally(css("html, .reminder"))
}

test "on a phone, the shown entry's sums are in view with a card, and then its reason is" {
  set_time_limit(120s)
  tab = on_phone("carnival-1")
  scroll_to(tab, card("Karaoke"), 400.0)
  expect reminded(tab) == [
    "White: Coffee (1–6 A) + Popcorn (1–6 A) ≤ 10",
    "Purple: Burger (1–6 A) + Karaoke (1–6 A) ≥ 7",
  ]
  expect are_in_view(tab, 700, [card("Karaoke"), css(".reminder")])

  tab.click("Burger draws 3 A")
  tab.click("Karaoke draws 3 A")
  expect reminded(tab) == [reason(tab)] and reason(tab).contains("(Burger’s 3 and Karaoke’s 3)")
  expect are_in_view(tab, 700, [card("Karaoke"), css(".reminder")])
  expect is_whole(tab, css(".reminder p"), css(".reminder"))

  tab.click("The sums")
  tab.reload()
  expect tab.attribute("The sums", "aria-expanded") == "false"
  expect entries_marked(tab, "clashes").has("6:45") and reminded(tab) == [reason(tab)]
  tab.click("Karaoke draws 3 A")
  expect tab.count(css(".reminder")) == 0
}

test "it has all of the shown entry's sums, however the sheet is narrowed, until free play" {
  set_time_limit(120s)
  tab = on_phone("green-1")
  tab.type("Show the sums of", "Arcade")
  tab.click("7:00")
  expect reminded(tab) == ["White: Burger (1–4 A) + Magic (1–4 A) ≥ 6"]
  tab.click("Burger draws 4 A")
  tab.click("Magic draws 2 A")
  expect reminded(tab) == ["This entry has no sums left."]
  empty_cards(tab)
  solve_first_fair(tab)
  expect tab.count(css(".reminder")) == 0
}

test "it's in view with the first card and the last, and hides no control for good" {
  set_time_limit(240s)
  tab = on_phone("carnival-1")
  others: List<Text> = if each(false, true) { [role(:alert), css(".hint")] } else { [] }
  if not others.is_empty() {
    tab.set_storage_full(true)
    tab.click("Burger is on White")
    tab.click("Get a hint")
  }

  for (width, height) in [(320, 568), (740, 400), (1039, 700)] {
    tab.resize(width, height)
    clear = 6.0 + if others.is_empty() { 0.0 } else { tab.bounding_box(role(:alert)).height }
    for part in [card("Burger"), card("Sushi"), css(".toolbar")] {
      scroll_to(tab, part, clear)
      expect are_in_view(tab, height, others + [part, css(".reminder")])
    }
  }
}

test "a chip that gets the focus isn't left under it" {
  set_time_limit(120s)
  tab = on_phone("carnival-1")
  scroll_to(tab, card("Karaoke"), 700.0 - tab.bounding_box(card("Karaoke")).height)
  tab.focus("Gelato draws 6 A")
  tab.press("tab")
  expect tab.is_focused("Karaoke is on White")
  expect are_in_view(tab, 700, ["Karaoke is on White", css(".reminder")])
}
