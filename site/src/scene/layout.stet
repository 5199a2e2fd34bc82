// Where things go in the picture. The socket is at the top, the cords branch down the house fronts,
// and the stalls stand in a row on the street.
import ../room
import ../rules/grid { Grid }
import ../rules/puzzle { Fair }

pub const height = 510.0
pub const street_y = 494.0
pub const box_width = 164.0
pub const box_height = 62.0

// A stall is drawn this size, and shrunk if the street is crowded.
pub const stall_width = 124.0
pub const stall_height = 132.0

const socket_y = 24.0
const first_row_y = 88.0

pub data Point { x: F64, y: F64 }

pub data Layout {
  width: F64,
  socket: Point,
  boxes: List<Point>,   // The middle of each cord's fuse box.
  stalls: List<Point>,  // The middle of each stall's base.
  stall_scale: F64,
}

// How wide to draw the picture, so that the cards under it stay in the window. It's never shrunk or
// enlarged far, and never so narrow that the boxes collide.
pub fn width_to_fit(window_width: Int, window_height: Int, stall_count: Int) -> F64 {
  room_width = room.width_in(window_width)
  room_height = room.height_in(window_width, window_height, stall_count)
  scale = (F64(room_height) / height).clamp(0.74, 1.15)
  max(F64(room_width) / scale, 560.0).round()
}

pub fn lay_out(fair: Fair, width: F64) -> Layout {
  boxes = place_boxes(fair.grid, width)
  pitch = width / F64(fair.stall_count)
  Layout {
    width,
    socket: Point { x: boxes[0].x, y: socket_y },
    boxes,
    stalls: List.filled_by(fair.stall_count, at => Point {
      x: pitch * (F64(at) + 0.5),
      y: street_y,
    }),
    stall_scale: min(
      if boxes.any(box => box.y > height * 0.45) { 1.0 } else { 1.2 },
      pitch / stall_width,
    ),
  }
}

// Each box has a column to itself, so that the leads that hang from it aren't hidden by another.
fn place_boxes(grid: Grid, width: F64) -> List<Point> {
  order = left_to_right(grid, 0)
  depths = List.filled_by(order.size, cord => depth_of(grid, cord))
  row_pitch = if depths.has(2) { 76.0 } else { 112.0 }
  column_pitch = min(250.0, (width - box_width - 16.0) / F64(max(order.size - 1, 1)))
  List.filled_by(order.size, cord => {
    column = F64(order.find(cord) else panic("a cord isn't in the tree"))
    Point {
      x: width / 2.0 + column_pitch * (column - F64(order.size - 1) / 2.0),
      y: first_row_y + row_pitch * F64(depths[cord]),
    }
  })
}

// A cord stands between its two branches, or to the left of a single one.
fn left_to_right(grid: Grid, cord: Int) -> List<Int> {
  var branches = List<List<Int>>()
  for child, other in grid.cords {
    if other.parent == cord { branches.push(left_to_right(grid, child)) }
  }

  branches.insert(branches.size / 2, [cord])
  branches.flatten()
}

pub fn depth_of(grid: Grid, cord: Int) -> Int {
  if grid.cords[cord].parent is some(parent) { depth_of(grid, parent) + 1 } else { 0 }
}

// A cord leaves the side of its parent's box, and drops into the top of its own.
pub fn Layout.cord_path(self, cord: Int, parent: Int?) -> Text {
  to = @boxes[cord]
  top = to.y - box_height / 2.0
  from = @boxes[parent else return "M {@socket.x} {@socket.y} V {top}"]
  side = from.x + if to.x < from.x { -box_width / 2.0 } else { box_width / 2.0 }
  "M {side} {from.y} Q {to.x} {from.y} {to.x} {top}"
}

// Where a stall's lead starts, just above its awning.
pub fn Layout.roof(self, stall: Int) -> Point {
  Point { x: @stalls[stall].x, y: street_y - stall_height * @stall_scale - 8.0 }
}

// Each stall has its own place along the bottom of a box, so that leads don't cross there.
pub fn Layout.outlet(self, cord: Int, stall: Int) -> Point {
  across = (F64(stall) + 0.5) / F64(@stalls.size) - 0.5
  Point { x: @boxes[cord].x + across * (box_width - 24.0), y: @boxes[cord].y + box_height / 2.0 }
}

// A lead drops clear of the lowest box before it swings across, so that no box hides it.
pub fn Layout.lead_path(self, stall: Int, to: Point) -> Text {
  from = @roof(stall)
  clear_y = (@boxes.map(box => box.y).max() else 0.0) + box_height / 2.0
  bend_y = if (from.x - to.x).abs() < box_width / 2.0 { to.y } else { clear_y }
  slack = (from.y - bend_y) * 0.8
  "M {from.x} {from.y} C {from.x} {from.y - slack} {to.x} {bend_y + slack} {to.x} {bend_y} L {to.x} {to.y}"
}

// The cord whose box is at this point, or nearly.
pub fn Layout.box_at(self, point: Point) -> Int? {
  @boxes.find_where(box => {
    (point.x - box.x).abs() <= box_width / 2.0 + 6.0
      and (point.y - box.y).abs() <= box_height / 2.0 + 6.0
  })
}
