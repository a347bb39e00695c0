import ./sketches { sketch, survey_of }

test "each spot says which side it lacks" {
  found = survey_of(4, [sketch(1, -5, ".#.#"), sketch(2, 5, "..##")])
  expect cover(found, [1, 2]) == [:comparable, :lacks_before, :lacks_after, :lacks_both]
}

test "overlapping scenes count a cell once" {
  found = survey_of(6, [
    sketch(1, -5, "....##"), sketch(2, -4, "#....#"), sketch(3, 5, "...###"),
    sketch(4, 6, "#....."),
  ])
  expect count_comparable(found, [1, 3]) == 3
  expect count_comparable(found, [1, 3, 3, 1]) == 3
  expect count_comparable(found, [1, 2, 3, 4]) == 5
}

test "scenes from one side, or that the filters left out, compare nothing" {
  found = survey_of(2, [
    sketch(1, -5, ".."), sketch(2, -4, ".."), sketch(3, 0, ".."), sketch(4, 31, ".."),
  ])
  expect count_comparable(found, [1, 2, 3, 4]) == 0
}
