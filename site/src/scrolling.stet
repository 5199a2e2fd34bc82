// Where the page is scrolled to.
import browser
import ./game
import ./hinting
import ./replay

task open_at_top {
  restart on game.ticket

  // The first fair's name isn't drawn yet, and the browser chooses where that one opens.
  name = document.query_selector("button.current-fair") else return
  name.focus()
  window.scroll_to(0, 0)
}

// How far down the page the window reached at the last change. The page stays that long, since one
// that got shorter would be pulled back, and move the cards.
pub var held = 0.0

// This runs after `open_at_top`, and before the change is drawn.
task hold {
  restart on game.ticket, game.book, replay.shown_entry, hinting.hint, hinting.is_explained

  // The window's height may have been rounded down.
  top = window.scroll_y
  @held = if game.is_solved or top <= 0.0 { 0.0 } else { top + window.inner_height + 1.0 }
}

// Another width has another layout. A phone's height changes just by scrolling.
task let_go {
  loop {
    (width, _) = Window.size()
    await Window.wait_for(["resize"])
    if Window.size().0 != width { @held = 0.0 }
  }
}
