// Links and saved notes name a fair by its code, and its stalls and cords by their positions. If a
// test here fails, a change has spoiled them, so mend the change and not the test.
import codec
import sha256 { sha256 }
import test_tabs { css, open_tab }
import ./cast { cord_name, trades_at }
import ./playing { crossed, settled }
import ./rules/diary { Light }
import ./rules/levels { Level, Ticket }
import ./rules/setter { set_puzzle }
import ./wording

// All that a code stands for: a line for each cord, each stall and each entry.
fn written_out(code: Str) -> Text {
  ticket = Ticket.from_code(code) else panic("{code} names no fair")
  (puzzle, trades) = (set_puzzle(ticket), trades_at(ticket))
  var lines: List<Text> = ["Loads up to {puzzle.fair.max_load} A"]
  for at, cord in puzzle.fair.grid.cords {
    source: Text = if cord.parent is some(parent) { cord_name(parent) } else { "the socket" }
    lines.push("{cord_name(at)}: {cord.rating} A from {source}")
  }

  for stall, plug in puzzle.answer {
    lines.push("{trades[stall].title}: {plug.load} A on {cord_name(plug.cord)}")
  }

  for entry in puzzle.diary {
    running = entry.running.map(stall => "{trades[stall].title} {entry.light_of(stall).name}")
    blown = entry.known_blown().map(fuse => "; {cord_name(fuse)} blew")
    lines.push(running.join(", ") + blown.join(""))
  }

  lines.join("\n")
}

fn fingerprint(level: Level) -> Text {
  numbers = List.filled_by(20, at => at + 1) + [128, 256, 1000, 5000, 9999]
  fairs = numbers.map(number => written_out("{level.name}-{number}"))
  codec.hex(sha256(fairs.join("\n\n"))[..8])
}

test "the first fair of each level keeps its cords, its stalls and its diary" {
  expect written_out("green-1") == """
    Loads up to 4 A
    White: 5 A from the socket
    Red: 4 A from White
    Arcade: 3 A on White
    Burger: 4 A on Red
    Magic: 2 A on White
    Ramen: 3 A on Red
    Arcade dark, Ramen dark; White blew
    Arcade lit, Burger dark, Magic lit, Ramen dark; Red blew
    Magic lit, Ramen lit
    Burger dark, Magic dark; White blew
    """

  expect written_out("market-1") == """
    Loads up to 5 A
    White: 9 A from the socket
    Red: 6 A from White
    Blue: 5 A from Red
    Arcade: 5 A on Blue
    Burger: 4 A on Blue
    Karaoke: 1 A on White
    Lemonade: 3 A on Red
    Sushi: 5 A on White
    Burger dark, Lemonade dark; Red blew
    Burger lit, Sushi lit
    Karaoke lit, Lemonade lit, Sushi lit
    Arcade dark, Karaoke lit, Lemonade dark; Red blew
    Arcade dark, Burger dark, Lemonade lit, Sushi lit; Blue blew
    Arcade dark, Sushi dark; White blew
    """

  expect written_out("harbor-1") == """
    Loads up to 5 A
    White: 10 A from the socket
    Red: 9 A from White
    Blue: 6 A from Red
    Green: 5 A from Red
    Burger: 2 A on White
    Coffee: 5 A on Green
    Gelato: 2 A on Blue
    Lemonade: 1 A on Green
    Popcorn: 3 A on White
    Sushi: 5 A on Blue
    Waltzer: 3 A on Red
    Burger lit, Coffee dark, Sushi dark; Red blew
    Coffee lit, Gelato lit, Popcorn lit
    Coffee dark, Gelato dark, Waltzer dark; Red blew
    Lemonade lit, Sushi lit, Waltzer lit
    Burger dark, Lemonade dark, Popcorn dark, Sushi dark; White blew
    Popcorn dark, Sushi dark, Waltzer dark; White blew
    Burger lit, Coffee lit, Popcorn lit
    Gelato dark, Sushi dark; Blue blew
    Coffee dark, Lemonade dark; Green blew
    """

  expect written_out("rain-1") == """
    Loads up to 5 A
    White: 10 A from the socket
    Red: 9 A from White
    Blue: 7 A from Red
    Arcade: 3 A on Blue
    Coffee: 3 A on Blue
    Gelato: 5 A on Red
    Karaoke: 1 A on Blue
    Magic: 5 A on Blue
    Ramen: 2 A on White
    Arcade unknown, Gelato unknown, Karaoke unknown, Ramen unknown
    Arcade lit, Coffee lit, Karaoke lit
    Coffee unknown, Magic unknown
    Arcade unknown, Magic unknown
    Arcade lit, Gelato lit, Ramen lit
    Coffee dark, Karaoke dark, Magic dark; Blue blew
    Gelato dark, Magic dark, Ramen lit; Red blew
    """

  expect written_out("carnival-1") == """
    Loads up to 6 A
    White: 10 A from the socket
    Red: 7 A from White
    Blue: 8 A from White
    Green: 6 A from Red
    Purple: 6 A from Blue
    Burger: 6 A on Purple
    Coffee: 4 A on Blue
    Gelato: 1 A on Blue
    Karaoke: 5 A on Purple
    Lemonade: 3 A on Green
    Magic: 1 A on White
    Popcorn: 6 A on Red
    Sushi: 4 A on Green
    Lemonade unknown, Sushi unknown
    Burger dark, Coffee dark, Gelato dark; Blue blew
    Burger dark, Coffee lit, Karaoke dark, Popcorn lit; Purple blew
    Burger unknown, Gelato unknown, Sushi unknown
    Coffee dark, Karaoke dark; Blue blew
    Gelato lit, Karaoke lit, Lemonade lit, Magic lit
    Burger lit, Magic lit, Popcorn dark, Sushi dark; Red blew
    Karaoke dark, Popcorn dark; White blew
    Karaoke lit, Magic lit, Sushi lit
    Burger dark, Coffee dark, Magic lit; Blue blew
    """
}

test "so do 25 fairs of each level, from the first to the last" {
  set_time_limit(120s)
  expect Level.all.map(fingerprint) == [
    "93d2e34cab72d0c2",
    "f1b5e17159601574",
    "d776bc19dea11f15",
    "e57f1948660c319a",
    "fac2b7c94522317c",
  ]
}

table lamp_words(light: Light) -> Str? {
  :off     => none
  :lit     => "stayed lit"
  :dark    => "went dark"
  :unknown => "was running"
}

// The tests above run as native code, and the page runs as JavaScript.
test "the page shows the same fair, with every lamp in its place" with test_tabs {
  set_time_limit(120s)
  ticket = Ticket { level: Level.all[each(0..5)], number: 9999 }
  (puzzle, trades) = (set_puzzle(ticket), trades_at(ticket))
  tab = open_tab("/?fair={ticket.code()}")
  expect tab.texts(css(".stall-card h3")) == trades.map(trade => "{trade.title}")
  expect tab.texts(css(".fuse-box .rating"))
    == puzzle.fair.grid.cords.map(cord => "{cord.rating} A")
  expect tab.texts(css(".diary .headline")) == puzzle.diary.map(entry => wording.headline(entry))
  for row, entry in puzzle.diary {
    for stall, trade in trades {
      lamp = css(".diary tbody tr:nth-child({row + 1}) > :nth-child({stall + 2}) .lamp")
      if lamp_words(entry.light_of(stall)) is some(words) {
        expect tab.attribute(lamp, "aria-label") == "{trade.title} {words}"
      } else {
        expect tab.count(lamp) == 0
      }
    }
  }
}

const saved_earlier = `{"latest":"market-3","solved":["green-1"],"notebooks":{"market-3":{`
  + `"picked":[{"stall":0,"choice":{"cord":2}},{"stall":2,"choice":{"load":4}}],`
  + `"crossed":[{"stall":3,"choice":{"cord":1}},{"stall":3,"choice":{"load":5}}]}}}`

test "notes that an earlier version saved mean what they did" with test_tabs {
  tab = open_tab("/")
  tab.store(:local, "street-fair", saved_earlier)
  tab.visit("/")
  expect settled(tab, "Arcade") == ["Blue"] and settled(tab, "Popcorn") == ["4"]
  expect crossed(tab, "Ramen") == ["Red", "5"]
  tab.click("Market Street No. 3")
  expect tab.texts(css(".level-green .badge")) == ["1 solved"]
}
