import ./sketches { first_cells }

fn village(center: Cell, cells: [Size]) -> Footprint {
  Footprint { center, cells: BitSet.of(cells) }
}

test "a village counts only if its center is in the area" {
  expect spots_in(first_cells(6), [village(1, [0, 1, 2]), village(6, [5, 6, 7])]) == [0, 1, 2]
  expect spots_in(first_cells(6), [village(6, [5, 6, 7])]).is_empty()
  expect spots_in(first_cells(0), [village(1, [0, 1, 2])]).is_empty()
}

test "a village's ground stops at the outline" {
  expect spots_in(first_cells(6), [village(5, [4, 5, 6, 125])]) == [4, 5]
}

test "ground that two villages share counts once" {
  expect spots_in(first_cells(6), [village(3, [2, 3, 4]), village(1, [0, 1, 2])]) == [0, 1, 2, 3, 4]
}
