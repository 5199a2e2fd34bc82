// What the page tests share.
//
// Most of them play the first Village Green, whose White cord has a 5 A fuse and whose Red has 4 A.
import test_tabs { BrowserTab, css, open_blank_tab, open_tab }
import ./rules/levels { Level }

// Each stall's true cord and load on that fair.
const first_answer: List<(Text, Text, Int)> = [
  ("Arcade", "White", 3),
  ("Burger", "Red", 4),
  ("Magic", "White", 2),
  ("Ramen", "Red", 3),
]

// Whether a control is clicked, or is given the focus and Enter.
pub type Input = mouse | keyboard

fn operate(tab: BrowserTab, target: Str, input: Input) {
  match input {
    :mouse => tab.click(target)
    :keyboard => tab.press_in(target, "enter")
  }
}

// The stalls in the picture, from left to right, as in ["lit", "off", "dark", "off"].
pub fn lights(tab: BrowserTab) -> List<Text> {
  List.filled_by(tab.count(css(".booth")), at => {
    classes = tab.attribute(css(".stall-{at} .booth"), "class") else ""
    ["off", "lit", "dark", "unknown"]
      .filter(light => classes.words().list().has(light))
      .map(light => "{light}")
      .join(" ")
  })
}

pub fn blown_fuses(tab: BrowserTab) -> List<Text> { tab.texts(css(".fuse-box.blew .name")) }

pub fn caption(tab: BrowserTab) -> Text { tab.texts(css(".caption .story")).join("") }

pub fn card(stall: Str) -> Text { css(".stall-card[aria-label={stall}]") }

// The chips on a stall's card that stand as its answer, and those that are crossed out.
pub fn settled(tab: BrowserTab, stall: Str) -> List<Text> {
  tab.texts(css(".stall-card[aria-label={stall}] [aria-pressed=true]"))
}

pub fn crossed(tab: BrowserTab, stall: Str) -> List<Text> {
  tab.texts(css(".stall-card[aria-label={stall}] .crossed"))
}

pub fn marks(tab: BrowserTab) -> List<Text> {
  tab.texts(css(".option[aria-pressed=true], .option.crossed"))
}

// What each fuse's meter says, from the socket outward.
pub fn meters(tab: BrowserTab) -> List<Text> { tab.texts(css(".fuse-box .reading")) }

pub fn remark(tab: BrowserTab) -> Text { tab.texts(css(".caption .remark")).join("") }

// The part of the remark that explains a cross.
pub fn reason(tab: BrowserTab) -> Text { tab.texts(css(".caption .clashes")).join("") }

pub fn fill_in(tab: BrowserTab, stall: Str, cord: Str, load: Int) {
  tab.click("{stall} is on {cord}")
  tab.click("{stall} draws {load} A")
}

// The times of the diary's entries that have this mark, which is "fits" or "clashes".
pub fn entries_marked(tab: BrowserTab, mark: Str) -> List<Text> {
  tab.texts(css(".diary tr:has(.{mark}) .time"))
}

pub fn empty_cards(tab: BrowserTab) {
  tab.click("Start over")
  tab.click("Empty the cards")
}

pub fn solve_first_fair(tab: BrowserTab) {
  for (stall, cord, load) in first_answer { fill_in(tab, stall, cord, load) }
}

// These three each write down a part of the first fair's answer.
pub fn solve_all_but(tab: BrowserTab, skipped: Str) {
  for (stall, cord, load) in first_answer {
    if stall != skipped { fill_in(tab, stall, cord, load) }
  }
}

pub fn pick_true_cords(tab: BrowserTab) {
  for (stall, cord, _) in first_answer { tab.click("{stall} is on {cord}") }
}

pub fn pick_true_loads(tab: BrowserTab, input: Input = :mouse) {
  for (stall, _, load) in first_answer { operate(tab, "{stall} draws {load} A", input) }
}

pub fn solve_third_market(tab: BrowserTab) {
  fill_in(tab, "Arcade", "Blue", 5)
  fill_in(tab, "Lemonade", "Red", 3)
  fill_in(tab, "Popcorn", "Red", 4)
  fill_in(tab, "Ramen", "Blue", 1)
  fill_in(tab, "Waltzer", "White", 5)
}

pub fn solve_first_carnival(tab: BrowserTab) {
  fill_in(tab, "Burger", "Purple", 6)
  fill_in(tab, "Coffee", "Blue", 4)
  fill_in(tab, "Gelato", "Blue", 1)
  fill_in(tab, "Karaoke", "Purple", 5)
  fill_in(tab, "Lemonade", "Green", 3)
  fill_in(tab, "Magic", "White", 1)
  fill_in(tab, "Popcorn", "Red", 6)
  fill_in(tab, "Sushi", "Green", 4)
}

// It does nothing if the picker is open already.
fn open_picker(tab: BrowserTab, input: Input = :mouse) {
  if tab.count(css(".levels")) == 0 { operate(tab, css(".current-fair"), input) }
}

pub fn choose_level(tab: BrowserTab, level: Level, input: Input = :mouse) {
  open_picker(tab, input)
  operate(tab, css(".level-{level.name}"), input)
}

// Opens another fair of the same level, by its number.
pub fn go_to(tab: BrowserTab, number: Int, input: Input = :mouse) {
  name = tab.texts(css(".current-fair")).join("")
  open_picker(tab, input)
  tab.type("Or go to {name.cut_text(" No.").0} No.", "{number}")
  if input == :mouse { tab.click("Go") } else { tab.press("enter") }
}

// Where the notes are saved, and what a tab says if another got there first.
pub const notes_key = "street-fair"
pub const refusal = "Another tab had changed these notes. Have a look, and try again."

pub fn saved_text(tab: BrowserTab) -> Text? { tab.stored(:local, notes_key) }

// Opens a fair in another browser, which has only a copy of what this tab saved.
pub fn open_copy(tab: BrowserTab, code: Str) -> BrowserTab {
  other = open_blank_tab(browser: "other")
  other.store(:local, notes_key, saved_text(tab))
  other.visit("/?fair={code}")
  other
}

// Has another tab click these chips on a fair and save them, and returns that tab. This one hears
// of it only if `is_heard`.
pub fn mark_in_other_tab(
  tab: BrowserTab,
  code: Str,
  chips: [Text],
  is_heard: Bool = false,
) -> ignorable BrowserTab {
  other = open_copy(tab, code)
  for chip in chips { other.click(chip) }
  tab.store(:local, notes_key, saved_text(other), is_heard)
  other
}

// The drawing of the icon inside an element, to compare with another.
pub fn icon_in(tab: BrowserTab, selector: Str) -> Text {
  tab.attribute(css("{selector} svg path"), "d") else panic("{selector} has no icon")
}

// Whether all of an element's words lie within its frame.
pub fn is_whole(tab: BrowserTab, target: Str, frame: Str) -> Bool {
  (inner, outer) = (tab.bounding_box(target), tab.bounding_box(frame))
  not tab.overflows_horizontally(target)
    and outer.x <= inner.x
    and inner.x + inner.width <= outer.x + outer.width
    and outer.y <= inner.y
    and inner.y + inner.height <= outer.y + outer.height
}

pub fn open_sized(code: Str, width: Int, height: Int) -> BrowserTab {
  tab = open_tab("/?fair={code}")
  tab.resize(width, height)
  tab
}

// Scrolls until the target's top is this far down the window, or as near as it can get.
pub fn scroll_to(tab: BrowserTab, target: Str, top: F64) {
  tab.scroll_by(css("html"), 0.0, tab.bounding_box(target).y - top)
}

pub fn scroll_to_end(tab: BrowserTab) { tab.scroll_by(css("html"), 0.0, 9000.0) }
