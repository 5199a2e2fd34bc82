// Dragging a stall's lead to a fuse box, which is another way to pick its cord.
import ../game
import ../marking
import ./layout { Layout, Point }

// `at` is none until the pointer has moved.
pub data Drag { stall: Int, pointer: Int, at: Point? = none }

pub var drag: Drag? = none

pub fn begin(stall: Int, event: PointerEvent) {
  // Only the main button picks up a lead. A page test can't hold down another, so it's proved.
  claim if event.button == 0 and old @drag is none {
    @drag is some(held) and held.stall == stall and held.pointer == event.id
  } else {
    identical(@drag, old @drag)
  }

  if event.button == 0 and @drag is none { @drag = Drag { stall, pointer: event.id } }
}

pub fn cancel() { @drag = none }

// These two take the events of the whole picture, which may be drawn at any size.
pub fn follow(plan: Layout, event: PointerEvent) {
  if edit @drag is some(drag) and drag.pointer == event.id { drag.at = point_of(plan, event) }
}

pub fn finish(plan: Layout, event: PointerEvent) {
  held = @drag else return
  if held.pointer != event.id { return }
  stall = held.stall
  cancel()
  if plan.box_at(point_of(plan, event)) is some(cord) { marking.plug_in(stall, cord) }
}

fn point_of(plan: Layout, event: PointerEvent) -> Point {
  Point { x: event.x * plan.width / event.width, y: event.y * layout.height / event.height }
}

// The stall in hand may have gone, or there may be nothing left to pick.
task drop_stale_drag {
  restart on game.ticket, game.is_solved

  cancel()
}
