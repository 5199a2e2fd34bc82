import test_tabs { BrowserTab, css, open_tab }
import ../playing {
  choose_level, entries_marked, fill_in, icon_in, meters, reason, remark, solve_first_fair,
}
import ../rules/levels { Level, Ticket }
import ../rules/setter { set_puzzle }

with test_tabs

test "the meters add up what the notes allow, leaving out what a farther fuse cut off" {
  tab = open_tab("/")

  // At 6:25 all four stalls ran. Red blew, and two of them went dark.
  expect meters(tab) == ["carrying 2–8 A", "carrying 2–8 A"]
  fill_in(tab, "Burger", "Red", 4)
  tab.click("Ramen is on Red")
  fill_in(tab, "Arcade", "White", 3)
  tab.click("Magic is on White")
  expect meters(tab) == ["carrying 4–7 A", "carrying 5–8 A"]
  expect tab.count(css(".cord-0 .cell.sure")) == 4 and tab.count(css(".cord-0 .cell.maybe")) == 2
  expect tab.count(css(".cord-1 .cell.over.sure")) == 1

  // At 7:00 Red held, so Burger drew through White too.
  tab.click("7:00")
  expect meters(tab) == ["carrying 5–8 A", "carrying 4 A"]
  expect tab.texts(css(".load-tag")) == ["3 A", "4 A", "1–4 A", "1–4 A"]
}

test "a meter counts a dark stall only behind the fuse that blew" {
  tab = open_tab("/?fair=carnival-1")

  // Three stalls went dark with Blue, which feeds Purple.
  tab.click("6:25")
  expect meters(tab) == ["0 A", "0 A", "3–18 A", "0 A", "0–18 A"].map(amps => "carrying {amps}")
}

test "a lead runs from a stall to the box that's picked for it" {
  tab = open_tab("/")
  expect tab.count(css(".lead")) == 0
  tab.click("Ramen is on Red")
  expect tab.count(css(".lead")) == 1

  // In a picture 960 wide, Ramen stands at 840, and Red's box is 164 by 62 around (605, 200).
  tab.resize(1440, 802)
  path = tab.attribute(css(".lead-3.cord-1"), "d") else ""
  expect path.starts_with("M 840") and path.ends_with(" 657.5 231")
}

test "each entry is ticked or crossed as the notes fill in, and a cross is explained" {
  tab = open_tab("/")
  tab.click("6:45")
  fill_in(tab, "Magic", "White", 2)
  expect entries_marked(tab, "fits").is_empty() and entries_marked(tab, "clashes").is_empty()
  fill_in(tab, "Ramen", "Red", 4)
  expect entries_marked(tab, "clashes") == ["6:45"]
  expect reason(tab)
    == "By your notes, and going by the lights, White would have carried at least 6 A (Magic’s 2 and Ramen’s 4), but its 5 A fuse held."
  tab.click("Ramen draws 3 A")
  expect entries_marked(tab, "fits") == ["6:45"] and entries_marked(tab, "clashes").is_empty()
  expect remark(tab)
    == "Your notes fit this entry. The meters show what your notes and the lights allow."
}

test "a lead is dotted to each cord that's left, and solid once there's only one" {
  tab = open_tab("/?fair=market-3")
  tab.right_click("Arcade is on Red")
  expect tab.count(css(".lead.unsure")) == 2 and tab.count(css(".lead.cord-1")) == 0
  tab.right_click("Arcade is on White")
  expect tab.count(css(".lead")) == 1 and tab.count(css(".lead.cord-2:not(.unsure)")) == 1
}

test "each booth stands in its card's place, with its card's sign and its own tag" {
  tab = open_tab("/")
  tab.resize(1440, 802)
  for stall, x in [120, 360, 600, 840] {
    expect icon_in(tab, ".stall-{stall} .sign")
      == icon_in(tab, ".stall-card:nth-child({stall + 1}) h3")
    for part in [".booth", ".load-tag"] {
      place = tab.attribute(css(".stall-{stall} > g:has(> {part})"), "transform") else ""
      expect place.starts_with("translate({x} ")
    }
  }
}

test "a tag looks sure only of what's settled" {
  tab = open_tab("/")
  tab.right_click("Arcade draws 1 A")
  tab.right_click("Arcade draws 2 A")
  expect tab.count(css(".load-tag.known, .load-tag.cord-0, .load-tag.cord-1")) == 0
  tab.right_click("Arcade draws 4 A")
  tab.click("Arcade is on Red")
  expect tab.texts(css(".load-tag.known")) == ["3 A"]
  expect tab.texts(css(".load-tag.cord-1")) == ["3 A"]
}

test "a lead is dimmed while its stall isn't running" {
  tab = open_tab("/")
  tab.click("Arcade is on White")
  expect tab.count(css(".lead-0:not(.idle)")) == 1
  tab.click("7:00")
  expect tab.count(css(".lead-0.idle")) == 1
}

test "a meter's faint cells run up to the most that it could carry" {
  tab = open_tab("/")
  tab.click("6:45")
  fill_in(tab, "Magic", "White", 2)
  tab.click("Ramen is on White")
  tab.right_click("Ramen draws 4 A")
  expect meters(tab) == ["carrying 3–5 A", "carrying 0 A"]
  expect tab.count(css(".cell.sure")) == 3 and tab.count(css(".cell.maybe")) == 2
  expect tab.count(css(".cell.over.maybe")) == 0
}

test "only a fuse that blew is drawn broken" {
  tab = open_tab("/")
  expect tab.texts(css(".fuse-box:has(.spark) .name")) == ["Red"]
  tab.click("6:45")
  expect tab.count(css(".spark")) == 0 and tab.count(css(".filament")) == 2
}

test "there are fireworks only once it's solved, and rain only on a rainy level" {
  tab = open_tab("/")
  expect tab.count(css(".firework, rect.rain")) == 0
  solve_first_fair(tab)
  expect tab.count(css(".firework")) > 0
  tab.visit("/?fair=rain-1")
  expect tab.count(css("rect.rain")) == 1
}

test "the cords are drawn from the boxes that feed them" {
  tab = open_tab("/?fair=rain-1")
  tab.resize(1440, 870)
  expect tab.texts(css(".fuse-box .rating")) == ["10 A", "9 A", "7 A"]

  // White feeds Red, which feeds Blue. Their boxes are at 230, 480 and 730, and are 164 wide.
  expect [0, 1, 2].map(cord => tab.attribute(css("path.cord.cord-{cord}"), "d") else "")
    == ["M 230 24 V 57", "M 312 88 Q 480 88 480 133", "M 562 164 Q 730 164 730 209"]
}

// What a screen reader is told of the cords.
fn cords_in_words(tab: BrowserTab) -> List<Text> { tab.texts(css("[aria-label='The cords'] li")) }

test "the cords are told in words, and the same while a hint is open" {
  tab = open_tab("/?fair=harbor-1")
  told: List<Text> = [
    "White, 10 A, is plugged into the socket.",
    "Red, 9 A, is plugged into White.",
    "Blue, 6 A, is plugged into Red.",
    "Green, 5 A, is plugged into Red.",
  ]

  expect cords_in_words(tab) == told
  for label in ["Get a hint", "Tell me more"] {
    tab.click(label)
    expect cords_in_words(tab) == told
  }
}

test "the cords' words follow the fair that's chosen, and stay in free play" {
  tab = open_tab("/?fair=carnival-1")
  expect cords_in_words(tab) == [
    "White, 10 A, is plugged into the socket.",
    "Red, 7 A, is plugged into White.",
    "Blue, 8 A, is plugged into White.",
    "Green, 6 A, is plugged into Red.",
    "Purple, 6 A, is plugged into Blue.",
  ]

  choose_level(tab, :green)
  told: List<Text> = ["White, 5 A, is plugged into the socket.", "Red, 4 A, is plugged into White."]
  expect cords_in_words(tab) == told
  solve_first_fair(tab)
  expect tab.is_visible("Case closed") and cords_in_words(tab) == told
}

// The same, going by the picture alone. A cord leaves the socket or the side of another's box.
fn cords_as_drawn(tab: BrowserTab) -> List<Text> {
  (names, ratings) = (tab.texts(css(".fuse-box .name")), tab.texts(css(".fuse-box .rating")))
  boxes = List.filled_by(names.size, at => place_of(tab, "g:has(> .fuse-box.cord-{at})"))
  List.filled_by(names.size, at => {
    start = first_point(tab.attribute(css("path.cord.cord-{at}"), "d") else "")
    source = if start == place_of(tab, "g:has(> .socket)") {
      "the socket"
    } else {
      parent = boxes.find_where(box => {
        box.y == start.y and (box.x - start.x).abs().round() == layout.box_width / 2.0
      })

      names[parent else panic("{names[at]} hangs loose")]
    }

    "{names[at]}, {ratings[at]}, is plugged into {source}."
  })
}

fn place_of(tab: BrowserTab, selector: Str) -> Point {
  first_point(tab.attribute(css(selector), "transform") else "")
}

fn first_point(drawing: Str) -> Point {
  spaced = drawing.replace("(", " ").replace(")", " ")
  numbers = spaced.words().list().filter_map(word => word.to_float())
  Point { x: numbers[0], y: numbers[1] }
}

// The first fair of a level that has this shape of tree.
fn first_with_shape(level: Level, shape: [Int]) -> Ticket {
  var ticket = Ticket { level, number: 1 }
  while set_puzzle(ticket).fair.grid.cords.filter_map(cord => cord.parent) != shape {
    ticket.number += 1
  }

  ticket
}

test "for every shape of tree, the words say what's drawn and no more, whatever the notes" {
  set_time_limit(120s)
  level = Level.all[each(0..Level.all.size)]
  for shape in level.shapes() {
    tab = open_tab("/?fair={first_with_shape(level, shape).code()}")
    drawn = cords_as_drawn(tab)
    expect drawn.size == shape.size + 1 and cords_in_words(tab) == drawn
    tab.click(css(".stall-card:first-child .cord-1"))
    tab.click("Get a hint")
    expect tab.texts(css("[aria-label='The cords']")) == [drawn.join(" ")]
    expect tab.count(css(":is([aria-hidden=true], [inert], [role=img]) [aria-label='The cords']"))
      == 0
  }
}
