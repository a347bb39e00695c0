// The line round some ground, such as the area's or a task's.
import ./grid { Cell }

// One side of a cell, which runs south or east from the north-west corner of this column and row.
pub data Edge { column: Int, row: Int, runs_south: Bool }

// These go round every piece of the ground and every gap in it, and along the edge of the map.
pub fn edges(cells: [Cell]) -> List<Edge> {
  claim every edge: Edge { result.has(edge) == divides(cells, edge) }

  var is_counted = List.filled(grid.cell_count, false)
  for spot, cell in cells {
    invariant every other in 0..grid.cell_count { is_counted[other] == cells[..spot].has(other) }

    is_counted[cell] = true
  }

  var found = List<Edge>()
  for row in 0..=grid.rows {
    for column in 0..=grid.columns {
      invariant every edge: Edge {
        found.has(edge) == (divides(cells, edge) and (edge.row, edge.column) < (row, column))
      }

      here = is_marked(is_counted, column, row)
      if here != is_marked(is_counted, column - 1, row) {
        found.push(Edge { column, row, runs_south: true })
      }

      if here != is_marked(is_counted, column, row - 1) {
        found.push(Edge { column, row, runs_south: false })
      }
    }
  }

  found
}

fn is_marked(marks: [Bool], column: Int, row: Int) -> Bool {
  0 <= column < grid.columns and 0 <= row < grid.rows and marks[row * grid.columns + column]
}

// The cells have the ground on one side of the edge, and not on the other.
spec fn divides(cells: [Cell], edge: Edge) -> Bool {
  holds(cells, edge.column, edge.row)
    != if edge.runs_south {
      holds(cells, edge.column - 1, edge.row)
    } else {
      holds(cells, edge.column, edge.row - 1)
    }
}

spec fn holds(cells: [Cell], column: Int, row: Int) -> Bool {
  any cell in cells { cell % grid.columns == column and cell / grid.columns == row }
}
