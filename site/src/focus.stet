// Keeps the keyboard's place. All the rules for the focus are listed here, and none of them scrolls
// the page, which would move the cards.
//
// - Another fair opens with the focus on its name (`follow_fair`).
// - A hint takes the focus as it opens (`give_to`, from hint_panel.stet).
// - If what had the focus is gone, `keep` finds it a place. That's where it was before the hint, if
//   it was in one, and otherwise the toolbar. commands.stet calls that for each of the game's keys.
//
// Two more are left to the browser, and need only markup.
//
// - The sheet takes the focus from a sum that leaves (`tabindex` in sum_sheet.stet).
// - A button that becomes disabled keeps it (`aria-disabled` in toolbar.stet).
import browser
import ./game
import ./hinting

// The views put these on the elements that are looked for here.
pub const fair_name_id = "fair-name"
pub const hint_id = "hint"
pub const get_hint_id = "get-hint"
pub const toolbar_id = "toolbar"

var before_hint: HTMLElement? = none

pub fn give_to(element: HTMLElement) { element.focus(prevent_scroll: true) }

// If nothing had the focus, as when the page opens, only a hint needs seeing to.
task follow_changes {
  restart on game.book, hinting.hint

  if hinting.hint is not none or focused() is not none { keep() }
}

task follow_fair {
  run while game.has_changed_fair
  restart on game.ticket

  give_to(find(fair_name_id) else panic("the fair's name isn't drawn"))
}

// A toast gives the focus back as it goes, but not if that came from nowhere. Its class is from
// widgets/toasts.
task follow_toasts {
  loop {
    await Window.wait_for_match(".toast :focus")
    keep()
  }
}

// Call this before a change is drawn. Once it has been, something has the focus.
pub action keep() {
  skip if running

  was_in_hint = focused()?.closest("#{hint_id}") is not none
  if find(hint_id) is none { @before_hint = focused() }
  await next_draw()
  if focused() is none {
    give_to(if was_in_hint { after_hint() } else { toolbar() })
  }
}

fn after_hint() -> HTMLElement {
  if @before_hint is some(element) and element.is_connected { return element }
  find(get_hint_id) else toolbar()
}

fn toolbar() -> HTMLElement { find(toolbar_id) else panic("the toolbar isn't drawn") }

fn find(id: Str) -> HTMLElement? { document.get_element_by_id(id)?.as<HTMLElement>() }

fn focused() -> HTMLElement? {
  element = try document.active_element
  if element.matches("body") { none } else { element.as<HTMLElement>() }
}
