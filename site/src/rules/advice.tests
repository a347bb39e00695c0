import ./sketches { event, filters, first_cells, locked, sketch }

test "only a filter that's hiding useful ground is named" {
  scenes = [
    sketch(1, -5, "......"), sketch(2, 5, ".#####"), sketch(3, -100, "......"),
    sketch(4, 40, "...###"), sketch(5, 5, "#.####", pixel_cm: 1000), locked(sketch(6, 5, "###...")),
  ]
  expect advise(scenes, first_cells(6), event, filters).map(it => (it.loosening, it.gain)) == [
    (Loosening { any_sharpness: true }, 1),
    (Loosening { later: true }, 2),
    (Loosening { without_tracing: true }, 3),
  ]
  expect advise(scenes, first_cells(1), event, filters).is_empty()
}

test "a side with no scenes at all can be helped too" {
  found = advise([sketch(1, -100, ".."), sketch(2, 5, "..")], first_cells(2), event, filters)
  expect found == [
    Advice {
      loosening: Loosening { older: true },
      filters: Filters { ..filters, max_days_before: 180 },
      gain: 2,
    },
  ]
}

// Filters are written as letters, for sharpness, the days before, the days after and tracing.
fn letters(set: Loosening) -> Text {
  [(set.any_sharpness, "s"), (set.older, "b"), (set.later, "a"), (set.without_tracing, "t")]
    .filter(it => it.0)
    .map(it => it.1)
    .join("")
}

// Each cell is shown by just one pair of scenes, which the filters given for it shut out.
fn tips_for(needs: [Str]) -> Text {
  var scenes = List<Scene>()
  for cell, need in needs {
    strip = "#".repeat(cell) + "."
    pixel_cm = if need.has('s') { 1000 } else { 50 }
    scenes.push(sketch(2 * cell, if need.has('b') { -180 } else { -5 }, strip, pixel_cm: pixel_cm))
    after = sketch(2 * cell + 1, if need.has('a') { 180 } else { 5 }, strip)
    scenes.push(if need.has('t') { locked(after) } else { after })
  }

  advise(scenes, first_cells(needs.size), event, filters)
    .map(tip => "{letters(tip.loosening)} +{tip.gain}")
    .join(", ")
}

test tips_for {
  // Single filters are offered as long as any helps.
  ["ba", "ba", "t", "s"]  => "s +1, t +1"
  // The fewest filters win, even with tracing and less ground.
  ["sba", "sba", "at"]    => "at +1"
  ["sbat", "sbat", "sat"] => "sat +1"
  ["sbat"]                => "sbat +1"
  // Then come tracing, the ground, sharpness and the days after.
  ["bt", "bt", "sa"]      => "sa +1"
  ["ba", "sa", "sa"]      => "sa +2"
  ["sb", "ba"]            => "ba +1"
  ["sa", "sb"]            => "sb +1"
  ["sat", "sbt"]          => "sbt +1"
}

test "there's no tip if no filters could help" {
  expect advise([sketch(1, -181, ".."), sketch(2, 40, "..")], first_cells(2), event, filters)
    .is_empty()
}
