// A made-up year of satellite passes over a landscape.
import bitset { BitSet }
import random { Rng }
import time { Date }
import vectors { vec2 }
import ../rules/grid
import ../rules/scene { Listing, Permission, Scene }
import ./geometry { Position, between }
import ./landscape { Landscape }
import ./raster { Raster }
import ./weather { Billows, Weather }

const first_day = Date { year: 2026, month: 1, day: 1 }
const day_count = 365
const scene_count = 104

// The sharper a satellite sees, the less ground it takes in, and the likelier its owner is to
// forbid tracing. `swath` is in map units.
pub table Satellite | title: Str | pixel_cm: Int | swath: F64 | chance_locked: F64 {
  kite              | "Kite"     | 30            | 480.0      | 0.45
  heron             | "Heron"    | 50            | 700.0      | 0.25
  tern              | "Tern"     | 150           | 900.0      | 0.15
  plover            | "Plover"   | 300           | 1050.0     | 0.1
  petrel            | "Petrel"   | 1000          | 1700.0     | 0.0
}

const fleet: List<Satellite> = [
  :kite, :heron, :heron, :heron, :tern, :tern, :plover, :plover, :petrel,
]

// What it takes to draw a scene.
pub data Capture {
  outline: List<Position>,
  clouds: Raster,
  // How many of the map's cells are wholly inside the outline.
  covered: Int,
}

// A scene's id is its position in both lists.
pub type Archive { scenes: List<Scene>, pub readonly captures: List<Capture> }
  claim @scenes.size == @captures.size
  claim every id, scene in @scenes { scene.listing.id == id }

pub fn Archive.new(landscape: Landscape) -> Archive {
  var rng = random.stream(landscape.seed, 2)
  billows = Billows(rng.next())
  var archive = Archive { scenes: [], captures: [] }
  for id in 0..scene_count {
    satellite = fleet[rng.below(fleet.size)]
    outline = aim(satellite, edit rng)
    clouds = weather.sky(forecast(landscape, edit rng), billows, edit rng)
    (clear, covered) = mask(outline, clouds)
    archive.scenes.push(Scene { listing: list(id, satellite, edit rng), clear })
    archive.captures.push(Capture { outline, clouds, covered })
  }

  archive
}

// The passes and their weather repeat every 365 days, so any date has half a year on each side.
pub fn Archive.scenes_around(self, event: Date) -> List<Scene> {
  claim result.size == @captures.size
  claim every id, moved in result {
    moved.listing.id == id and repeats(moved, @scenes[id], event)
  }

  @scenes.map(scene => {
    days = (scene.listing.days_from(event) + day_count / 2).floor_mod(day_count) - day_count / 2
    taken = event.plus_days(days) else panic("the event is far from the ends of the calendar")
    Scene { ..scene, listing: Listing { ..scene.listing, taken } }
  })
}

// Only the date differs. Just one date is both a whole number of repeats from the original's and
// within 182 days of the event, and that's further than any filter reaches.
spec fn repeats(moved: Scene, original: Scene, event: Date) -> Bool {
  taken = moved.listing.taken
  moved == Scene { ..original, listing: Listing { ..original.listing, taken } }
    and time.days_between(original.listing.taken, taken) % 365 == 0
    and -182 <= time.days_between(event, taken) <= 182
}

fn list(id: Int, satellite: Satellite, edit rng: Rng) -> Listing {
  day = (id * day_count + rng.below(day_count)) / scene_count
  permission: Permission = if rng.chance(satellite.chance_locked) {
    :view_only
  } else if satellite.pixel_cm < 300 {
    :relief
  } else {
    :open
  }

  Listing {
    id,
    name: "{satellite.title} {101 + id}",
    taken: first_day.plus_days(day) else panic("the day is within the year"),
    pixel_cm: satellite.pixel_cm,
    permission,
  }
}

// A pass runs nearly north to south.
fn aim(satellite: Satellite, edit rng: Rng) -> List<Position> {
  center = vec2(between(edit rng, 230.0, 970.0), between(edit rng, 290.0, 510.0))
  length = satellite.swath * between(edit rng, 1.0, 1.3)
  geometry.rectangle(center, satellite.swath, length, between(edit rng, -0.22, 0.22))
}

// It's an unlucky valley, where a fine day often has one cloud, and that's over a village.
fn forecast(landscape: Landscape, edit rng: Rng) -> Weather {
  if rng.chance(0.75) { return :broken(between(edit rng, -0.45, 0.4)) }
  village = landscape.villages[rng.below(landscape.villages.size)]
  :lone_cloud(village.position, between(edit rng, 110.0, 170.0))
}

// Gives the clear cells, and how many cells are covered. A cell is judged by its worst corner, so
// one that the edge of a cloud or of the scene cuts through isn't clear.
fn mask(outline: [Position], clouds: Raster) -> (BitSet, Int) {
  beyond =
    raster.over_map(grid.cell_size, (x, y) => if geometry.holds(outline, x, y) { 0.0 } else { 1.0 })
  var clear = BitSet.new(), covered = 0
  for row in 0..grid.rows {
    for column in 0..grid.columns {
      if beyond.highest_round(column, row) > 0.0 { continue }
      covered += 1
      if clouds.highest_round(column, row) <= 0.0 { clear.add(row * grid.columns + column) }
    }
  }

  (clear, covered)
}
