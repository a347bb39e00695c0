import ./sketches { sketch, survey_of }

test "scenes are cut down to the area, and sorted onto the two sides" {
  found = survey_of(3, [
    sketch(1, 4, "#..###"), sketch(2, -4, "..#..."), sketch(3, 0, "..."), sketch(4, -200, "..."),
  ])
  expect found.before.map(it => (it.listing.id, it.is_clear_at)) == [(2, [true, true, false])]
  expect found.after.map(it => (it.listing.id, it.is_clear_at)) == [(1, [false, true, true])]
}

test "ground beyond a scene's edge isn't clear" {
  expect survey_of(5, [sketch(1, 4, "..")]).after[0].is_clear_at
    == [true, true, false, false, false]
}
