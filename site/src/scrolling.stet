// Keeps the player's place on the screen. focus.stet does the same for the keyboard.
import browser
import viewport
import ./game
import ./hinting
import ./replay

// How far down the page the window reached at the last change. The page stays that long, since one
// that got shorter would be pulled back, and move the cards.
pub var least_length = 0.0

// A file's tasks run before a change is drawn, so this sees the page as the player last did.
task keep_length {
  restart on game.book, replay.shown_entry, hinting.hint, hinting.is_explained

  // The window's height may have been rounded down.
  top = window.scroll_y
  @least_length = if game.is_solved or top <= 0.0 { 0.0 } else { top + window.inner_height + 1.0 }
}

// Another width has another layout. A phone's height changes just by scrolling.
task forget_length {
  restart on viewport.width

  @least_length = 0.0
}

// The browser chooses where a visit's first fair opens. The length that was kept for the last fair
// goes too, so it doesn't matter whether `keep_length` runs before this or after.
task open_at_top {
  run while game.has_changed_fair
  restart on game.ticket

  window.scroll_to(0, 0)
  @least_length = 0.0
}
