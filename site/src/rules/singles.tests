import ./sketches { first_cells, sketch }

fn ranked(cells: Int, strips: [Str]) -> List<Int> {
  rank(
    count_clear(List.filled_by(strips.size, id => sketch(id, 5, strips[id])), first_cells(cells))
  )
}

test "a mostly clear scene comes last if its one cloud is over the area" {
  expect ranked(2, ["##......", ".#######", "..######"]) == [2, 1, 0]
}

test "tied scenes stay in the catalog's order, however clear they are outside the area" {
  expect ranked(2, [".#..##", "#.....", ".#####"]) == [0, 1, 2]
  expect ranked(0, ["#.", "..", "##"]) == [0, 1, 2]
  expect ranked(2, []).is_empty()
}
