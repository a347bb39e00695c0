import ./sketches { event, filters, first_cells, sketch }

test "only a filter that's hiding useful ground is named" {
  var locked = sketch(6, 5, "###...")
  locked.listing.permission = :view_only
  scenes = [
    sketch(1, -5, "......"), sketch(2, 5, ".#####"), sketch(3, -100, "......"),
    sketch(4, 40, "...###"), sketch(5, 5, "#.####", pixel_cm: 1000), locked,
  ]
  expect advise(scenes, first_cells(6), event, filters).map(it => (it.loosening, it.gain))
    == [(:any_sharpness, 1), (:later, 2), (:without_tracing, 3)]
  expect advise(scenes, first_cells(1), event, filters).is_empty()
}

test "a side with no scenes at all can be helped too" {
  found = advise([sketch(1, -100, ".."), sketch(2, 5, "..")], first_cells(2), event, filters)
  expect found
    == [Advice { loosening: :older, filters: Filters { ..filters, max_days_before: 180 }, gain: 2 }]
}
