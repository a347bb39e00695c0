import ./sketches { sketch, survey_of }

fn ranked(cells: Int, scenes: [Scene]) -> List<(Int, Int, Int)> {
  rank(survey_of(cells, scenes), []).map(pair => (pair.before.id, pair.after.id, pair.cells))
}

test "a mostly clear scene loses if its one cloud is over the area" {
  expect ranked(4, [
    sketch(1, -5, "...................."),
    sketch(2, 2, "###................."),
    sketch(3, 3, "....################"),
  ]) == [(1, 3, 4), (1, 2, 1)]
}

test "the two clearest scenes needn't make the best pair" {
  expect ranked(8, [
    sketch(1, -5, "###....."),
    sketch(2, -6, "....####"),
    sketch(3, 2, ".....###"),
  ]) == [(2, 3, 4), (1, 3, 2)]
}

test "a tie goes to the sharper pair, and then to the closer one" {
  expect ranked(2, [
    sketch(1, -1, "..", pixel_cm: 300),
    sketch(2, -40, ".."),
    sketch(3, -20, ".."),
    sketch(4, 2, ".."),
  ]) == [(3, 4, 2), (2, 4, 2), (1, 4, 2)]
}

test "scenes with no ground in common, or from the same side, make no pair" {
  expect ranked(2, [sketch(1, -5, ".#"), sketch(2, 5, "#.")]).is_empty()
  expect ranked(2, [sketch(1, -5, ".."), sketch(2, -4, ".."), sketch(3, 0, "..")]).is_empty()
  expect ranked(0, [sketch(1, -5, ".."), sketch(2, 5, "..")]).is_empty()
  expect ranked(2, []).is_empty()
}

test "a pair's village ground is what's clear of the villages in both of its scenes" {
  found = survey_of(6, [sketch(1, -5, "#....."), sketch(2, 2, ".#...."), sketch(3, 3, "...###")])
  expect rank(found, [0, 1, 2]).map(pair => (pair.after.id, pair.village_cells)) == [(2, 1), (3, 2)]
}
