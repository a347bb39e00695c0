import ./scene { Scene }
import ./sketches { event, sketch, survey_of }

fn resolved(picks: [Int]) -> List<Int> {
  found = survey_of(2, [
    sketch(1, -5, ".."), sketch(2, -6, ".#"), sketch(3, 5, ".."), sketch(4, 6, "#."),
    sketch(5, 31, ".."),
  ])
  resolve(found, picks, ranking.rank(found, []).first(), event)
}

test "picks are kept while they have a usable scene on each side" {
  expect resolved([4, 2, 5, 3]) == [2, 4, 3]
}

test "with no usable pick on either side, the best pair is used" {
  expect resolved([]) == [1, 3]
  expect resolved([5]) == [1, 3]
  expect resolve(survey_of(2, []), [1, 2], none, event).is_empty()
}

test "picks on just one side stay in use, and a scene stands in on the other" {
  expect resolved([2, 5]) == [2, 3]
  expect resolved([4, 3]) == [1, 4, 3]
}

fn used_of(scenes: [Scene], picks: [Int]) -> List<Int> {
  found = survey_of(5, scenes)
  resolve(found, picks, ranking.rank(found, []).first(), event)
}

test "a stand-in is judged with all the usable picks together, and not by itself" {
  expect used_of(
    [
      sketch(1, 5, ".####"), sketch(2, 6, "#.###"), sketch(3, 31, "##..."),
      sketch(4, -1, ".#..."), sketch(5, -2, "#...."), sketch(6, -3, "..###"),
    ],
    [1, 2, 3],
  ) == [6, 1, 2]
}

test "a tie, even at no ground, goes to the sharper, the nearer and then the first listed" {
  (way, strip) = (each(-1, 1), each(".....", "#####"))
  scenes = [
    sketch(1, -way, strip), sketch(2, way, ".....", pixel_cm: 150), sketch(3, 9 * way, "....."),
    sketch(4, 8 * way, "....."), sketch(5, 8 * way, "....."),
  ]
  expect used_of(scenes[..3], [1]).sorted() == [1, 3]
  expect used_of(scenes, [1]).sorted() == [1, 4]
}

test "nothing is in use if the empty side has no usable scene" {
  expect used_of([sketch(1, -5, "....."), sketch(2, 31, ".....")], [1, 2]).is_empty()
  expect used_of([sketch(1, -91, "....."), sketch(2, 5, ".....")], [1, 2]).is_empty()
}
