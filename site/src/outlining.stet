// Drawing a new outline, and reshaping the one that's there.
import widgets/toasts
import ./desk
import ./mission { fewest_corners }
import ./rules/area { Area }
import ./rules/grid { Point }

// The corners placed so far, while an outline is being drawn.
pub var draft: List<Point>? = none

// The position in the outline of the corner that's being dragged.
pub var held: Int? = none

pub live is_drawing = @draft is not none
pub live can_finish = (@draft?.size else 0) >= fewest_corners

pub fn begin() {
  cancel()
  desk.inspect(none)
  @draft = []
}

// A click within `reach` of either end closes the outline, so a double click does too.
pub fn place(point: Point, reach: Int) {
  corners = @draft else return
  ends = [corners.first(), corners.last()].filter_map(end => end)
  if not ends.any(end => (end.x - point.x).abs() <= reach and (end.y - point.y).abs() <= reach) {
    @draft = corners + [point]
  } else if @can_finish {
    finish()
  }
}

pub fn take_back_corner() {
  if edit @draft is some(corners) { _ = corners.pop() }
}

pub fn finish() {
  corners = @draft else return
  if Area(corners).cells.is_empty() {
    return toasts.show("That outline holds no ground yet. Add another corner.", kind: :warning)
  }

  replace_outline(corners)
}

pub fn replace_outline(corners: [Point]) {
  desk.start_area(corners)
  @draft = none
}

// Leaves the outline as it was before the drawing or the drag began.
pub fn cancel() {
  if @held is not none { desk.revert() }
  @held = none
  @draft = none
}

pub fn grab(index: Int) {
  if @held is not none { return }
  desk.settle()
  @held = index
}

// Puts a new corner in the middle of the edge that starts at `index`, and takes hold of it.
pub fn split_edge(index: Int) {
  if @held is not none { return }
  grab(index + 1)
  var corners = copy desk.corners
  corners.insert(index + 1, middle_of_edge(corners, index))
  desk.reshape(corners)
}

pub fn middle_of_edge(corners: [Point], index: Int) -> Point {
  (from, to) = (corners[index], corners[(index + 1) % corners.size])
  Point { x: (from.x + to.x) / 2, y: (from.y + to.y) / 2 }
}

pub fn drag_to(point: Point) { move_corner(@held else return, point) }

pub fn release() {
  @held = none
  desk.settle()
}

pub fn nudge(index: Int, cells_east: Int, cells_south: Int) {
  if @held is not none { return }
  corner = desk.corners[index]
  (x, y) = (corner.x + cells_east * grid.cell_size, corner.y + cells_south * grid.cell_size)
  move_corner(index, grid.nearest_point(F64(x), F64(y)))
  desk.settle()
}

fn move_corner(index: Int, point: Point) {
  var corners = copy desk.corners
  corners[index] = point
  desk.reshape(corners)
}

pub fn remove_corner(index: Int) {
  if @held is not none { return }
  var corners = copy desk.corners
  if corners.size <= fewest_corners { return toasts.show("An outline needs three corners.") }
  _ = corners.remove(index)
  desk.reshape(corners)
  desk.settle()
}
