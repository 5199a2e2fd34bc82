import ../rules/helpers { grid_of }
import ../rules/levels { Level }

test "every level's boxes are inside the picture, above the stalls and clear of each other" {
  width = each(560.0, 960.0)
  for level in Level.all {
    for parents in level.shapes() {
      grid = grid_of([(none, 9)] + parents.map(parent => (some(parent), 5)))
      plan = lay_out(Fair { grid, stall_count: level.stall_count, max_load: 5 }, width)
      for at, box in plan.boxes {
        expect box_width / 2.0 <= box.x <= width - box_width / 2.0
        expect box.y + box_height / 2.0 < street_y - stall_height * plan.stall_scale
        for other in plan.boxes[..at] {
          expect (box.x - other.x).abs() > box_width or (box.y - other.y).abs() > box_height
        }
      }
    }
  }
}
