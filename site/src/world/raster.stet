// A quantity that varies smoothly over the map, such as height, kept as evenly spaced samples.
import ../rules/grid

pub type Raster {
  pub readonly columns: Size,
  pub readonly rows: Size,
  pub readonly spacing: F64,
  values: List<F64>,
}

pub fn Raster.new(
  columns: Size,
  rows: Size,
  spacing: F64,
  value_at: fn(F64, F64) -> F64,
) -> Raster {
  var values = List<F64>()
  for row in 0..rows {
    for column in 0..columns {
      values.push(value_at(F64(column) * spacing, F64(row) * spacing))
    }
  }

  Raster { columns, rows, spacing, values }
}

// The samples reach all four edges of the map.
pub fn over_map(spacing: Size, value_at: fn(F64, F64) -> F64) -> Raster {
  Raster(grid.width / spacing + 1, grid.height / spacing + 1, F64(spacing), value_at)
}

pub fn Raster.at(self, column: Int, row: Int) -> F64 { @values[row * @columns + column] }

// The highest of the four samples round a square, which nothing inside that square is above.
pub fn Raster.highest_round(self, column: Int, row: Int) -> F64 {
  top = max(@at(column, row), @at(column + 1, row))
  max(top, max(@at(column, row + 1), @at(column + 1, row + 1)))
}

// Blends the four samples round a position. Beyond an edge, it gives the value on the edge.
pub fn Raster.sample(self, x: F64, y: F64) -> F64 {
  across = (x / @spacing).clamp(0.0, F64(@columns - 1))
  down = (y / @spacing).clamp(0.0, F64(@rows - 1))
  column = across.to_int_clamped(0, @columns - 2)
  row = down.to_int_clamped(0, @rows - 2)
  top = mix(@at(column, row), @at(column + 1, row), across - F64(column))
  bottom = mix(@at(column, row + 1), @at(column + 1, row + 1), across - F64(column))
  mix(top, bottom, down - F64(row))
}

pub fn mix(from: F64, to: F64, share: F64) -> F64 { from + (to - from) * share }

test "a raster blends between its samples, and holds its value beyond an edge" {
  slope = over_map(100, (x, y) => x + 2.0 * y)
  expect slope.sample(150.0, 25.0) == 200.0
  expect slope.sample(1200.0, 800.0) == 2800.0
  expect slope.sample(-50.0, 900.0) == 1600.0
}
