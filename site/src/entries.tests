import vectors { vec2 }
import ./rules/sketches
import ./world/raster

// An entry for an area of 100 cells, so that its count is also its percentage.
fn entry(id: Int, listed_percent: Int, cells: Int, verdict: Verdict = :usable(:after)) -> Entry {
  Entry { listing: sketches.listing(id, 5), days: 5, side: :after, verdict, listed_percent, cells }
}

// Scenes 0 and 1 take in the whole outline, and scene 2 misses a corner.
fn blamed(suspects: [Entry], spots: Int = 100) -> Int? {
  captures = [400.0, 400.0, 150.0].map(across => Capture {
    outline: geometry.rectangle(vec2(0.0, 0.0), across, 400.0, 0.0),
    clouds: raster.over_map(400, (_, _) => 0.0),
    covered: 1,
  })

  corners = [Point { x: 0, y: 0 }, Point { x: 100, y: 0 }, Point { x: 0, y: 100 }]
  most_misleading(suspects, captures, corners, spots)?.listing.id
}

test "the listing that overstates the area most is blamed, if it's mostly clear and well out" {
  expect blamed([entry(0, 99, 60), entry(1, 80, 30)]) == 1
  expect blamed([entry(0, 75, 45)]) == 0
  expect blamed([entry(0, 74, 0), entry(1, 75, 46)]) is none
}

test "a scene isn't blamed if it's filtered out, if its edge is at fault, or if there's no area" {
  expect blamed([entry(0, 90, 0, verdict: :excluded(:no_tracing)), entry(2, 90, 0)]) is none
  expect blamed([entry(0, 90, 0)], spots: 0) is none
}
