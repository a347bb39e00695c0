// The area that matters, as the cells inside an outline.
import ./grid { Cell, Point }

pub type Area { pub readonly cells: List<Cell> }
  // No cell is listed twice, even if the outline crosses or retraces itself.
  claim every later in 0..@cells.size {
    every earlier in 0..later { @cells[earlier] < @cells[later] }
  }

// A cell belongs to the area if its center is inside the outline.
pub fn Area.new(corners: [Point]) -> Area {
  claim every cell: Cell {
    result.cells.has(cell) == encloses(corners, grid.center(cell))
  }

  var cells = List<Cell>()
  for cell in 0..grid.cell_count {
    if encloses(corners, grid.center(cell)) { cells.push(cell) }
  }

  Area { cells }
}

// A point is inside if a ray going east from it crosses the outline an odd number of times.
pub fn encloses(corners: [Point], point: Point) -> Bool {
  var previous = corners.last() else return false
  var is_inside = false
  for corner in corners {
    if crosses_east_of(point, previous, corner) { is_inside = not is_inside }
    previous = corner
  }

  is_inside
}

// The arithmetic is exact, so two outlines that share an edge never share a cell along it.
fn crosses_east_of(point: Point, from: Point, to: Point) -> Bool {
  if (from.y > point.y) == (to.y > point.y) { return false }
  turn = (to.x - from.x) * (point.y - from.y) - (point.x - from.x) * (to.y - from.y)
  if to.y > from.y { turn > 0 } else { turn < 0 }
}
