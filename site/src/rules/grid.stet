// The map, and the square cells that its ground is counted in.
import json { Json }

pub const columns = 120
pub const rows = 80
pub const cell_count = columns * rows

// A cell is 10 map units across, which is 200 m on the ground.
pub const cell_size = 10
pub const hectares_per_cell = 4
pub const units_per_km = 50

pub const width = columns * cell_size
pub const height = rows * cell_size

// Cells are numbered like words on a page, from the north-west corner.
pub type Cell = Int where 0 <= it < cell_count

pub type Across = Int where 0 <= it <= width
pub type Down = Int where 0 <= it <= height
pub data Point { x: Across, y: Down }
pub Point is Json

// The point of the map that's closest to a position, which may be off its edge.
pub fn nearest_point(x: F64, y: F64) -> Point {
  Point { x: x.round().to_int_clamped(0, width), y: y.round().to_int_clamped(0, height) }
}

pub fn top_left(cell: Cell) -> Point {
  Point { x: cell % columns * cell_size, y: cell / columns * cell_size }
}

pub fn center(cell: Cell) -> Point {
  corner = top_left(cell)
  Point { x: corner.x + cell_size / 2, y: corner.y + cell_size / 2 }
}

pub fn cell_at(point: Point) -> Cell {
  min(point.y / cell_size, rows - 1) * columns + min(point.x / cell_size, columns - 1)
}

claim every cell: Cell { cell_at(center(cell)) == cell }

expect center(121) == Point { x: 15, y: 15 }
expect cell_at(Point { x: width, y: height }) == cell_count - 1
expect nearest_point(-40.0, 12.6) == Point { x: 0, y: 13 }
