// Ranks single scenes by the clear ground that each shows inside the area. The ranking is given
// only those counts, so what a scene is listed as can't even break a tie.
import ./area { Area }
import ./scene { Scene }
import ./survey { agree_inside }

// How many of the area's cells are clear in each scene.
pub fn count_clear(scenes: [Scene], area: Area) -> List<Int> {
  claim result.size == scenes.size
  claim every id, scene in scenes {
    result[id] == area.cells.count(cell => scene.clear.has(cell))
  }

  scenes.map(scene => Int(area.cells.count(cell => scene.clear.has(cell))))
}

// Every scene's id, with the most ground first. Ties stay in the catalog's order.
pub fn rank(cells: [Int]) -> List<Int> {
  claim terminates
  claim result.size == cells.size
  claim every id in result { 0 <= id < cells.size }
  claim every id in 0..cells.size { result.has(id) }
  claim every later in 0..result.size {
    every earlier in 0..later { comes_first(cells, result[earlier], result[later]) }
  }

  List.filled_by(cells.size, id => Int(id)).sorted_by(id => (-cells[id], id))
}

spec fn comes_first(cells: [Int], id: Int, other: Int) -> Bool {
  cells[id] > cells[other] or (cells[id] == cells[other] and id < other)
}

pub proof fn clouds_outside_never_move_a_scene(scenes: [Scene], others: [Scene], area: Area) {
  require agree_inside(scenes, others, area)
  claim count_clear(scenes, area) == count_clear(others, area)
  claim rank(count_clear(scenes, area)) == rank(count_clear(others, area))
}
