import test_tabs { BrowserTab, css, open_tab }
import ../playing { caption, choose_level, crossed, fill_in, is_whole, settled, solve_all_but }

with test_tabs

fn hint_text(tab: BrowserTab) -> Text { tab.texts(css(".hint p")).join("") }

test "a hint nudges, then explains, and then writes itself down" {
  tab = open_tab("/")
  tab.click("7:00")
  tab.click("Get a hint")
  expect hint_text(tab) == "Look at 6:25. It tells you something about Arcade’s cord."
  expect caption(tab).starts_with("6:25") and tab.texts(css(".hinted h3")) == ["Arcade"]
  expect tab.count(css(".option.hinted")) == 0

  tab.click("Tell me more")
  expect hint_text(tab)
    == "If Arcade were on Red, then at 6:25 Arcade would be behind Red, which blew, but it stayed lit."
  expect tab.texts(css(".option.hinted")) == ["Red"]

  tab.click("Write that down")
  expect crossed(tab, "Arcade") == ["Red"] and hint_text(tab) == ""
  tab.click("Get a hint")
  expect hint_text(tab) == "Look at 6:25. It tells you something about Burger’s cord."
}

test "a hint about a cord names the fuse that blew, even if the notes would blow another" {
  tab = open_tab("/")
  solve_all_but(tab, "Burger")
  tab.click("Get a hint")
  tab.click("Get a hint")
  expect tab.texts(css(".hinted h3")) == ["Burger"]
  expect tab.texts(css(".option.hinted")) == ["White"]
  expect hint_text(tab)
    == "If Burger were on White, then at 6:25 Burger wouldn’t be behind Red, the only fuse that blew, but it went dark."
}

test "a hint that names two fuses can be read whole on a phone" {
  set_time_limit(120s)
  tab = open_tab("/?fair=rain-5")
  tab.resize(360, 740)
  tab.click("Karaoke is on Red")
  tab.click("Ramen is on Red")
  tab.click("Get a hint")
  tab.click("Tell me more")
  expect hint_text(tab)
    == "If Arcade were on White, then at 6:00 Arcade wouldn’t be behind Blue or Red, the only fuses that blew, but it went dark."
  expect is_whole(tab, css(".hint p"), css(".hint"))
  panel = tab.bounding_box(css(".hint"))
  expect panel.x >= 0.0 and panel.x + panel.width <= 360.0
  expect panel.y >= 0.0 and panel.y + panel.height <= 740.0
}

test "on a phone, the last card can be scrolled clear of a hint that's about it" {
  set_time_limit(120s)
  tab = open_tab("/?fair=carnival-1")
  tab.resize(360, 740)
  tab.click("Sushi draws 1 A")
  tab.click("Get a hint")
  expect hint_text(tab) == "There’s a mistake on Sushi’s card."
  tab.scroll_by(css(".hint"), 0.0, 5000.0)
  expect not tab.bounding_box(css(".hint")).overlaps(tab.bounding_box("Sushi draws 1 A"))
}

test "at any size, a hint stays in view, and at the page's end it covers nothing" {
  set_time_limit(120s)
  tab = open_tab("/?fair={each("green-1", "carnival-2")}")
  tab.click("Get a hint")
  tab.click("Tell me more")
  for (width, height) in [(360, 740), (740, 360), (820, 1100), (1039, 700), (1040, 500)] {
    tab.resize(width, height)
    for distance in [-5000.0, 5000.0] {
      tab.scroll_by(css(".hint"), 0.0, distance)
      panel = tab.bounding_box(css(".hint"))
      expect panel.y >= 0.0 and panel.y + panel.height <= F64(height)
    }

    hint = tab.bounding_box(css(".hint"))
    expect not tab.bounding_boxes(css(".stage, .diary, .desk")).any(part => part.overlaps(hint))
  }
}

test "a hint about loads does the sum from the player's own notes" {
  tab = open_tab("/")
  solve_all_but(tab, "Magic")
  tab.click("Magic is on White")
  tab.click("Get a hint")
  expect hint_text(tab) == "Look at 6:45. It tells you something about Magic’s load."
  tab.click("Get a hint")
  expect hint_text(tab)
    == "If Magic drew 3 or 4 A, then at 6:45 White would have carried at least 6 A (Magic’s 3 at least and Ramen’s 3), but its 5 A fuse held."
}

test "the fifth hint's total names its stalls, and the amps of each" {
  tab = open_tab("/")
  for _ in 0..4 {
    for label in ["Get a hint", "Tell me more", "Write that down"] { tab.click(label) }
  }

  tab.click("Get a hint")
  tab.click("Tell me more")
  expect hint_text(tab)
    == "If Arcade drew 1 A, then at 6:00 White would have carried at most 5 A (Arcade’s 1 and Ramen’s 4 at most), too little to blow its 5 A fuse."
}

test "a mistake is pointed out, and only the wrong part is erased" {
  tab = open_tab("/")
  fill_in(tab, "Ramen", "Red", 4)
  tab.click("Get a hint")
  expect hint_text(tab) == "There’s a mistake on Ramen’s card."
  tab.click("Tell me more")
  expect hint_text(tab) == "You’ve ruled out Ramen’s true load."
  tab.click("Erase it")
  expect settled(tab, "Ramen") == ["Red"]
}

test "erasing a wrong pick keeps the crossings that were under it" {
  tab = open_tab("/")
  tab.right_click("Ramen draws 1 A")
  tab.right_click("Ramen draws 2 A")
  tab.click("Ramen draws 4 A")
  tab.click("Get a hint")
  tab.click("Tell me more")
  tab.click("Erase it")
  expect crossed(tab, "Ramen") == ["1", "2"] and settled(tab, "Ramen").is_empty()
}

test "erasing a wrong crossing doesn't show which one it was" {
  tab = open_tab("/")
  for chip in ["is on White", "draws 1 A", "draws 3 A"] { tab.right_click("Ramen {chip}") }
  tab.click("Get a hint")
  tab.click("Tell me more")
  tab.click("Erase it")
  expect crossed(tab, "Ramen") == ["White"]
}

test "a mistake about a cord is called one, and its card stands out" {
  tab = open_tab("/")
  fill_in(tab, "Magic", "Red", 2)
  tab.click("Get a hint")
  tab.click("Tell me more")
  expect hint_text(tab) == "You’ve ruled out Magic’s true cord."
  expect tab.texts(css(".hinted h3")) == ["Magic"]
  tab.click("Erase it")
  expect settled(tab, "Magic") == ["2"]
}

test "a hint goes when it's dismissed, or the notes or the fair change" {
  tab = open_tab("/")
  tab.click("Get a hint")
  expect hint_text(tab) != ""
  match each(0..4) {
    0 => tab.click("Dismiss")
    1 => tab.click("Magic draws 2 A")
    2 => open_tab("/").click("Magic draws 2 A")
    else => choose_level(tab, :market)
  }

  expect hint_text(tab) == "" and tab.count(css(".hinted")) == 0
}

test "Escape leaves a hint spelled out, and one that's dismissed comes back as a nudge" {
  tab = open_tab("/")
  for key in ["h", "h", "escape"] { tab.press(key) }
  expect hint_text(tab).starts_with("If Arcade were on Red")
  expect tab.texts(css(".option.hinted")) == ["Red"]
  tab.click("Dismiss")
  tab.press("h")
  expect hint_text(tab) == "Look at 6:25. It tells you something about Arcade’s cord."
  expect tab.count(css(".option.hinted")) == 0
}

test "a rainy night can be played to its end on hints" {
  set_time_limit(120s)
  tab = open_tab("/?fair=rain-1")
  while not tab.is_visible("Case closed") {
    tab.click("Get a hint")
    tab.click("Tell me more")
    tab.click("Write that down")
  }

  expect tab.has_text(css(".notice"), "explains all 7 entries")
  expect tab.texts(css(".switchboard .plug"))
    == ["3 A on Blue", "3 A on Blue", "5 A on Red", "1 A on Blue", "5 A on Blue", "2 A on White"]
}
