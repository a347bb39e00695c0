// Tiny catalogs for the rules' tests. They lie along the map's top row, so a scene can be written
// as a strip such as "..##", where a dot is clear ground and anything else isn't.
import bitset { BitSet }
import time { Date }
import ./area { Area }
import ./grid { Across, Down, Point }
import ./scene { Filters, Listing, Scene }
import ./survey { Survey }

pub const event = Date { year: 2026, month: 3, day: 1 }

pub const filters = Filters {
  max_pixel_cm: 300,
  max_days_before: 90,
  max_days_after: 30,
  must_allow_tracing: true,
}

pub fn listing(id: Int, days: Int, pixel_cm: Int = 50) -> Listing {
  taken = event.plus_days(days) else panic("that's too far from the event")
  Listing { id, name: "Scene {id}", taken, pixel_cm, permission: :open }
}

pub fn sketch(id: Int, days: Int, strip: Str, pixel_cm: Int = 50) -> Scene {
  var clear = BitSet.new()
  for cell, mark in strip.bytes {
    if mark == '.' { clear.add(cell) }
  }

  Scene { listing: listing(id, days, pixel_cm: pixel_cm), clear }
}

// The same scene, with tracing forbidden.
pub fn locked(scene: Scene) -> Scene {
  Scene { ..scene, listing: Listing { ..scene.listing, permission: :view_only } }
}

pub fn outline(corners: [(Across, Down)]) -> List<Point> { corners.map(((x, y)) => Point { x, y }) }

// The first cells of the top row.
pub fn first_cells(count: Int) -> Area {
  x = count * grid.cell_size
  Area([Point { x: 0, y: 0 }, Point { x, y: 0 }, Point { x, y: 10 }, Point { x: 0, y: 10 }])
}

pub fn survey_of(cells: Int, scenes: [Scene]) -> Survey {
  Survey(scenes, first_cells(cells), event, filters)
}
