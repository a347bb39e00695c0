// Which of the area's ground belongs to its villages.
import bitset { BitSet }
import ./area { Area }
import ./grid { Cell }

// Where a village is: the cell that its center lies in, and all the cells that it covers.
pub data Footprint { center: Cell, cells: BitSet }

// The spots of the villages whose centers are in the area. A village may reach beyond the outline,
// but that ground is left out, since clouds out there mustn't affect the ranking.
pub fn spots_in(area: Area, villages: [Footprint]) -> List<Size> {
  claim every spot: Size {
    result.has(spot)
      == (spot < area.cells.size and any village in villages {
        area.cells.has(village.center) and village.cells.has(area.cells[spot])
      })
  }

  // No cell counts twice, even where villages overlap.
  claim every later in 0..result.size {
    every earlier in 0..later { result[earlier] < result[later] }
  }

  var ground = BitSet.new()
  for i, village in villages {
    invariant every cell: Int {
      ground.has(cell)
        == any done in villages[..i] { area.cells.has(done.center) and done.cells.has(cell) }
    }

    if area.cells.has(village.center) { ground.add_all(village.cells) }
  }

  var spots = List<Size>()
  for spot, cell in area.cells {
    if ground.has(cell) { spots.push(spot) }
  }

  spots
}
