import bitset
import ./sketches { sketch, survey_of }

fn ranked(cells: Int, scenes: [Scene]) -> List<(Int, Int, Int)> {
  rank(survey_of(cells, scenes), []).map(pair => (pair.before.id, pair.after.id, pair.cells))
}

test "a mostly clear scene loses if its one cloud is over the area" {
  expect ranked(4, [
    sketch(1, -5, "...................."),
    sketch(2, 2, "###................."),
    sketch(3, 3, "....################"),
  ]) == [(1, 3, 4), (1, 2, 1)]
}

test "the two clearest scenes needn't make the best pair" {
  expect ranked(8, [
    sketch(1, -5, "###....."),
    sketch(2, -6, "....####"),
    sketch(3, 2, ".....###"),
  ]) == [(2, 3, 4), (1, 3, 2)]
}

test "a tie goes to the sharper pair, and then to the closer one" {
  expect ranked(2, [
    sketch(1, -1, "..", pixel_cm: 300),
    sketch(2, -40, ".."),
    sketch(3, -20, ".."),
    sketch(4, 2, ".."),
  ]) == [(3, 4, 2), (2, 4, 2), (1, 4, 2)]
}

test "scenes with no ground in common, or from the same side, make no pair" {
  expect ranked(2, [sketch(1, -5, ".#"), sketch(2, 5, "#.")]).is_empty()
  expect ranked(2, [sketch(1, -5, ".."), sketch(2, -4, ".."), sketch(3, 0, "..")]).is_empty()
  expect ranked(0, [sketch(1, -5, ".."), sketch(2, 5, "..")]).is_empty()
  expect ranked(2, []).is_empty()
}

test "a pair's village ground is what's clear of the villages in both of its scenes" {
  found = survey_of(6, [sketch(1, -5, "#....."), sketch(2, 2, ".#...."), sketch(3, 3, "...###")])
  expect rank(found, [0, 1, 2]).map(pair => (pair.after.id, pair.village_cells)) == [(2, 1), (3, 2)]
}

// The scenes from after, as they're offered. Any villages are the first two cells.
fn offered(village_spots: [Size], villages_first: Bool) -> List<Int> {
  found = survey_of(6, [
    sketch(1, -5, "......"), sketch(2, 2, "##...."), sketch(3, 9, "#..###"), sketch(4, 8, ".#.###"),
    sketch(5, 3, "#..###", pixel_cm: 300), sketch(6, 4, ".#..##"), sketch(7, 5, "..####"),
  ])
  best_first(found, village_spots, villages_first).map(pair => pair.after.id)
}

test "with villages first, a tie goes to the most ground, the sharper and then the closer pair" {
  expect offered([0, 1], true) == [7, 6, 4, 3, 5, 2]
}

test "with the switch off, or with no village, villages have no say" {
  expect offered([0, 1], false) == [2, 6, 7, 4, 3, 5]
  expect offered([], each(false, true)) == [2, 6, 7, 4, 3, 5]
}

test "a cloud over the part of a village that's outside the area moves no pair" {
  village = Footprint { center: 2, cells: bitset.BitSet.of([2, 3, 4]) }
  found = survey_of(3, [
    sketch(1, -5, "....."), sketch(2, 2, each(".....", "...##")), sketch(3, 3, "#...."),
  ])
  pairs = best_first(found, spots_in(sketches.first_cells(3), [village]), true)
  expect pairs.map(pair => (pair.after.id, pair.village_cells)) == [(2, 1), (3, 1)]
}
