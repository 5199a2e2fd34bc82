// Finds a place for the keyboard's focus when what had it is gone. It never scrolls to that place,
// which would move the cards.
import browser
import ./game
import ./hinting

var before_hint: HTMLElement? = none

fn focused() -> HTMLElement? {
  element = try document.active_element
  if element.matches("body") { none } else { element.as<HTMLElement>() }
}

// If nothing had the focus, as when the page opens, only a hint needs seeing to.
task follow_changes {
  restart on game.book, hinting.hint

  if hinting.hint is not none or focused() is not none { keep() }
}

// A toast gives the focus back as it goes, but not if that came from nowhere.
task follow_toasts {
  loop {
    await Window.wait_for_match(".toast :focus")
    keep()
  }
}

// Call this before a change is drawn. Once it has been, something has the focus.
pub action keep() {
  skip if running

  was_in_hint = focused()?.closest(".hint") is not none
  if document.query_selector(".hint") is none { @before_hint = focused() }
  await next_draw()
  if focused() is not none { return }
  (if was_in_hint { after_hint() } else { toolbar() }).focus(prevent_scroll: true)
}

fn after_hint() -> HTMLElement {
  if @before_hint is some(element) and element.is_connected { return element }
  document.query_selector("button#get-hint") else toolbar()
}

fn toolbar() -> HTMLElement { document.element("div.toolbar") }
