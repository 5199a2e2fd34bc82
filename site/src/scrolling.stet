// Keeps the page from being pulled back as a mark or a hint shortens it, which would move the
// cards.
import browser
import ./game
import ./hinting

// How far the page was scrolled at the last change. It stays long enough to be scrolled that far.
pub var held = 0.0

// This runs before the change is drawn.
task hold {
  restart on game.ticket, game.book, game.shown_entry, hinting.hint, hinting.is_explained

  @held = if game.is_solved { 0.0 } else { window.scroll_y }
}

// Another width has another layout. A phone's height changes just by scrolling.
task let_go {
  loop {
    (width, _) = Window.size()
    await Window.wait_for(["resize"])
    if Window.size().0 != width { @held = 0.0 }
  }
}
