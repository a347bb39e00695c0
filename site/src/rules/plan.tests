import ./sketches { sketch, survey_of }

fn resolved(picks: [Int]) -> List<Int> {
  found = survey_of(2, [
    sketch(1, -5, ".."), sketch(2, -6, ".#"), sketch(3, 5, ".."), sketch(4, 6, "#."),
    sketch(5, 31, ".."),
  ])
  resolve(found, picks, ranking.rank(found).first())
}

test "picks are kept while they have a usable scene on each side" {
  expect resolved([4, 2, 5, 3]) == [2, 4, 3]
}

test "otherwise the best pair is used" {
  expect resolved([]) == [1, 3]
  expect resolved([2, 5]) == [1, 3]
  expect resolve(survey_of(2, []), [1, 2], none).is_empty()
}
