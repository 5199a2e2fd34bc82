// What the page tests share.
//
// Most of them play the first Village Green, whose White cord has a 5 A fuse and whose Red has 4 A.
// Arcade draws 3 A and Magic 2 A, both on White. Burger draws 4 A and Ramen 3 A, both on Red.
import test_tabs { BrowserTab, css, open_tab }

// The stalls in the picture, from left to right, as in ["lit", "off", "dark", "off"].
pub fn lights(tab: BrowserTab) -> List<Text> {
  List.filled_by(tab.count(css(".booth")), at => {
    classes = tab.attribute(css(".stall-{at} .booth"), "class") else ""
    ["off", "lit", "dark", "unknown"]
      .filter(light => classes.words().list().has(light))
      .map(light => "{light}")
      .join(" ")
  })
}

pub fn blown_fuses(tab: BrowserTab) -> List<Text> { tab.texts(css(".fuse-box.blew .name")) }

pub fn caption(tab: BrowserTab) -> Text { tab.texts(css(".caption .story")).join("") }

// The chips on a stall's card that stand as its answer, and those that are crossed out.
pub fn settled(tab: BrowserTab, stall: Str) -> List<Text> {
  tab.texts(css(".stall-card[aria-label={stall}] [aria-pressed=true]"))
}

pub fn crossed(tab: BrowserTab, stall: Str) -> List<Text> {
  tab.texts(css(".stall-card[aria-label={stall}] .crossed"))
}

pub fn marks(tab: BrowserTab) -> List<Text> {
  tab.texts(css(".option[aria-pressed=true], .option.crossed"))
}

// What each fuse's meter says, from the socket outward.
pub fn meters(tab: BrowserTab) -> List<Text> { tab.texts(css(".fuse-box .reading")) }

pub fn remark(tab: BrowserTab) -> Text { tab.texts(css(".caption .remark")).join("") }

// The part of the remark that explains a cross.
pub fn reason(tab: BrowserTab) -> Text { tab.texts(css(".caption .clashes")).join("") }

pub fn fill_in(tab: BrowserTab, stall: Str, cord: Str, load: Int) {
  tab.click("{stall} is on {cord}")
  tab.click("{stall} draws {load} A")
}

// The times of the diary's entries that have this mark, which is "fits" or "clashes".
pub fn entries_marked(tab: BrowserTab, mark: Str) -> List<Text> {
  tab.texts(css(".diary tr:has(.{mark}) .time"))
}

pub fn empty_cards(tab: BrowserTab) {
  tab.click("Start over")
  tab.click("Empty the cards")
}

pub fn solve_first_fair(tab: BrowserTab) {
  fill_in(tab, "Arcade", "White", 3)
  fill_in(tab, "Burger", "Red", 4)
  fill_in(tab, "Magic", "White", 2)
  fill_in(tab, "Ramen", "Red", 3)
}

pub fn solve_third_market(tab: BrowserTab) {
  fill_in(tab, "Arcade", "Blue", 5)
  fill_in(tab, "Lemonade", "Red", 3)
  fill_in(tab, "Popcorn", "Red", 4)
  fill_in(tab, "Ramen", "Blue", 1)
  fill_in(tab, "Waltzer", "White", 5)
}

pub fn solve_first_carnival(tab: BrowserTab) {
  fill_in(tab, "Burger", "Purple", 6)
  fill_in(tab, "Coffee", "Blue", 4)
  fill_in(tab, "Gelato", "Blue", 1)
  fill_in(tab, "Karaoke", "Purple", 5)
  fill_in(tab, "Lemonade", "Green", 3)
  fill_in(tab, "Magic", "White", 1)
  fill_in(tab, "Popcorn", "Red", 6)
  fill_in(tab, "Sushi", "Green", 4)
}

// The drawing of the icon inside an element, to compare with another.
pub fn icon_in(tab: BrowserTab, selector: Str) -> Text {
  tab.attribute(css("{selector} svg path"), "d") else panic("{selector} has no icon")
}

// Whether all of an element's words lie within its frame.
pub fn is_whole(tab: BrowserTab, target: Str, frame: Str) -> Bool {
  (inner, outer) = (tab.bounding_box(target), tab.bounding_box(frame))
  not tab.overflows_horizontally(target)
    and outer.x <= inner.x
    and inner.x + inner.width <= outer.x + outer.width
    and outer.y <= inner.y
    and inner.y + inner.height <= outer.y + outer.height
}

pub fn open_sized(code: Str, width: Int, height: Int) -> BrowserTab {
  tab = open_tab("/?fair={code}")
  tab.resize(width, height)
  tab
}

// Scrolls until the target's top is this far down the window, or as near as it can get.
pub fn scroll_to(tab: BrowserTab, target: Str, top: F64) {
  tab.scroll_by(css("html"), 0.0, tab.bounding_box(target).y - top)
}

pub fn scroll_to_end(tab: BrowserTab) { tab.scroll_by(css("html"), 0.0, 9000.0) }
