// Drawing a new outline, and reshaping the one that's there.
import widgets/toasts
import ./desk
import ./mission { fewest_corners }
import ./rules/area { Area }
import ./rules/grid { Point }

// The corners placed so far. They're in no step that can be undone, so they're kept through an
// interruption, until the outline is finished or given up.
pub var draft: List<Point> = []

// A drag: the corner's position in the outline, and the id of the mouse or finger that has it.
pub data Grip { corner: Int, pointer: Int }
pub var held: Grip? = none

pub live can_finish = desk.subject == :drawing and @draft.size >= fewest_corners

pub fn begin() {
  interrupt()
  desk.show(:drawing)
}

// A click within `reach` of either end closes the outline, so a double click does too.
pub fn place(point: Point, reach: Int) {
  ends = [@draft.first(), @draft.last()].filter_map(end => end)
  if not ends.any(end => (end.x - point.x).abs() <= reach and (end.y - point.y).abs() <= reach) {
    @draft.push(point)
  } else if @can_finish {
    finish()
  }
}

pub fn take_back_corner() { _ = @draft.pop() }

pub fn finish() {
  if Area(@draft).cells.is_empty() {
    return toasts.show("That outline holds no ground yet. Add another corner.", kind: :warning)
  }

  replace_outline(@draft)
  @draft = []
}

pub fn give_up() {
  interrupt()
  @draft = []
}

pub fn replace_outline(corners: [Point]) {
  interrupt()
  desk.start_area(corners)
}

// Puts back a corner that's being dragged, and sets a drawing aside.
pub fn interrupt() {
  if @held is not none { desk.cancel_gesture() }
  @held = none
  if desk.subject == :drawing { desk.show(:comparison) }
}

pub fn grab(index: Int, pointer: Int) {
  if @held is not none { return }
  desk.end_gesture()
  @held = Grip { corner: index, pointer }
}

// Puts a new corner in the middle of the edge that starts at `index`, and takes hold of it.
pub fn split_edge(index: Int, pointer: Int) {
  if @held is not none { return }
  grab(index + 1, pointer)
  desk.set_corners_mid_gesture(with_edge_split(index))
}

// The same for the keys, which have nothing to let go of.
pub fn add_corner(index: Int) {
  if @held is not none { return }
  desk.set_corners(with_edge_split(index))
}

fn with_edge_split(index: Int) -> List<Point> {
  var corners = copy desk.corners
  corners.insert(index + 1, middle_of_edge(corners, index))
  corners
}

pub fn middle_of_edge(corners: [Point], index: Int) -> Point {
  (from, to) = (corners[index], corners[(index + 1) % corners.size])
  Point { x: (from.x + to.x) / 2, y: (from.y + to.y) / 2 }
}

pub fn is_held_by(pointer: Int) -> Bool { @held?.pointer == pointer }

pub fn drag_to(point: Point) {
  desk.set_corners_mid_gesture(with_corner_at(@held?.corner else return, point))
}

pub fn release() {
  @held = none
  desk.end_gesture()
}

pub fn nudge(index: Int, cells_east: Int, cells_south: Int) {
  if @held is not none { return }
  corner = desk.corners[index]
  (x, y) = (corner.x + cells_east * grid.cell_size, corner.y + cells_south * grid.cell_size)
  desk.set_corners(with_corner_at(index, grid.nearest_point(F64(x), F64(y))))
}

fn with_corner_at(index: Int, point: Point) -> List<Point> {
  var corners = copy desk.corners
  corners[index] = point
  corners
}

pub fn remove_corner(index: Int) {
  if @held is not none { return }
  var corners = copy desk.corners
  if corners.size <= fewest_corners { return toasts.show("An outline needs three corners.") }
  _ = corners.remove(index)
  desk.set_corners(corners)
}
