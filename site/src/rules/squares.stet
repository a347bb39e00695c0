// The squares that the map is cut into, from its north-west corner.
import json { Json }
import ./grid { Cell, Point }

pub table SquareSize | km: Int {
  one_km             | 1
  two_km             | 2
  four_km            | 4
}

pub SquareSize is Json

// The smallest squares make this many columns and rows.
pub const most_columns = grid.width / grid.units_per_km
pub const most_rows = grid.height / grid.units_per_km

pub type Column = Int where 0 <= it < most_columns
pub type Row = Int where 0 <= it < most_rows
pub data Square { size: SquareSize, row: Row, column: Column }

pub fn square_of(cell: Cell, size: SquareSize) -> Square {
  claim result.size == size and holds(result, cell)

  across = size.km * grid.units_per_km / grid.cell_size
  Square { size, row: cell / grid.columns / across, column: cell % grid.columns / across }
}

// A cell is 200 m across, and all of this one is in the square.
pub spec fn holds(square: Square, cell: Int) -> Bool {
  (east, south) = (cell % grid.columns * 200, cell / grid.columns * 200)
  meters = square.size.km * 1000
  square.column * meters <= east
    and east + 200 <= (square.column + 1) * meters
    and square.row * meters <= south
    and south + 200 <= (square.row + 1) * meters
}

pub fn Square.name(self) -> Text { "{Char('A' + u8(@column))}{@row + 1}" }

// In map units.
pub fn Square.side(self) -> Int { @size.km * grid.units_per_km }

pub fn Square.top_left(self) -> Point { Point { x: @column * @side(), y: @row * @side() } }

test "squares are lettered from the west, and numbered from the north" {
  expect SquareSize.all.map(size => square_of(0, size).name()) == ["A1", "A1", "A1"]
  expect SquareSize.all.map(size => square_of(9599, size).name()) == ["X16", "L8", "F4"]
  expect [9, 10, 1089, 1209].map(cell => square_of(Cell(cell), :two_km).name())
    == ["A1", "B1", "A1", "A2"]
  expect square_of(9599, :four_km).top_left() == Point { x: 1000, y: 600 }
}
