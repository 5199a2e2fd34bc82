// The names and looks of the stalls and cords, which the rules know only by their positions.
import icons
import random
import ./rules/levels { Ticket }

pub table Trade | title: Str | color: Literal {
  arcade        | "Arcade"   | "#7c6cf0"
  burger        | "Burger"   | "#e0762f"
  coffee        | "Coffee"   | "#a9744f"
  gelato        | "Gelato"   | "#ef7fb0"
  karaoke       | "Karaoke"  | "#b956d6"
  lemonade      | "Lemonade" | "#d9b012"
  magic         | "Magic"    | "#4a72e0"
  popcorn       | "Popcorn"  | "#e04545"
  ramen         | "Ramen"    | "#5aa845"
  sushi         | "Sushi"    | "#22a6a0"
  waltzer       | "Waltzer"  | "#3aa0d8"
}

pub table icon_of(trade: Trade) -> icons.Drawing {
  :arcade   => icons.gamepad_2
  :burger   => icons.hamburger
  :coffee   => icons.coffee
  :gelato   => icons.ice_cream_cone
  :karaoke  => icons.mic_vocal
  :lemonade => icons.citrus
  :magic    => icons.wand_sparkles
  :popcorn  => icons.popcorn
  :ramen    => icons.soup
  :sushi    => icons.fish
  :waltzer  => icons.ferris_wheel
}

// The trade of each stall at a fair, from left to right.
pub fn trades_at(ticket: Ticket) -> List<Trade> {
  var rng = random.stream(-ticket.number, Int(ticket.level))
  rng.sample(Trade.all, ticket.level.stall_count).sorted_by(trade => Int(trade))
}

// style.css has the colors that go with these.
const cord_names: List<Text> = ["White", "Red", "Blue", "Green", "Purple"]

pub fn cord_name(cord: Int) -> Text { cord_names[cord] }
