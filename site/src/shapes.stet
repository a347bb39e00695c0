// SVG paths for outlines and for sets of cells.
import ./rules/area { Area }
import ./rules/border
import ./rules/grid { Cell, Point }

pub fn line_through(points: [Point]) -> Text {
  if points.is_empty() { "" } else { "M" + points.map(point => "{point.x} {point.y}").join("L") }
}

pub fn ring(corners: [Point]) -> Text {
  if corners.is_empty() { "" } else { line_through(corners) + "Z" }
}

// The cells have to be in order. Neighbors in a row become one rectangle, which keeps it short.
pub fn blocks(cells: [Cell]) -> Text {
  var path = "", start = 0
  for i, cell in cells {
    if cells.get(i + 1) == cell + 1 and (cell + 1) % grid.columns != 0 { continue }
    corner = grid.top_left(cells[start])
    length = (i + 1 - start) * grid.cell_size
    path.add("M{corner.x} {corner.y}h{length}v{grid.cell_size}h-{length}z")
    start = i + 1
  }

  path
}

// The rest of the map, when it's filled by the even-odd rule.
pub fn all_but(cells: [Cell]) -> Text { "M0 0H{grid.width}V{grid.height}H0Z{blocks(cells)}" }

// Each edge is a stroke of its own, so this path can't be filled.
pub fn line_round(cells: [Cell]) -> Text {
  var path = ""
  for edge in border.edges(cells) {
    (x, y) = (edge.column * grid.cell_size, edge.row * grid.cell_size)
    path.add("M{x} {y}{if edge.runs_south { "v" } else { "h" }}{grid.cell_size}")
  }

  path
}

pub fn spots_where(area: Area, is_wanted: fn(Int) -> Bool) -> Text {
  var cells = List<Cell>()
  for spot, cell in area.cells {
    if is_wanted(spot) { cells.push(cell) }
  }

  blocks(cells)
}

// A viewBox that just holds the outline.
pub fn box_round(corners: [Point]) -> Text {
  (xs, ys) = (corners.map(corner => corner.x), corners.map(corner => corner.y))
  (left, top) = (xs.min() else 0, ys.min() else 0)
  (right, bottom) = (xs.max() else 0, ys.max() else 0)
  margin = grid.cell_size / 2
  "{left - margin} {top - margin} {right - left + 2 * margin} {bottom - top + 2 * margin}"
}

test "a run of cells stops at a gap, and at the edge of the map" {
  expect blocks([1, 2, 119, 120]) == "M10 0h20v10h-20zM1190 0h10v10h-10zM0 10h10v10h-10z"
}
