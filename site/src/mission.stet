// All that a coordinator chooses. Everything else on the page is worked out from it.
import json { Json }
import time { Date }
import ./rules/grid { Point }
import ./rules/scene { Filters }
import ./rules/squares { SquareSize }
import ./world/landscape { Seed, Village }

pub const fewest_corners = 3
pub const first_year = 2000
pub const last_year = 2099
pub type EventDate = Date where first_year <= it.year <= last_year

pub data Mission {
  seed: Seed,
  corners: List<Point>,
  event: EventDate,
  filters: Filters,
  // The ids of the scenes that were chosen by hand. With none, the best pair is used.
  picks: List<Int> = [],
  square_size: SquareSize = :two_km,
  villages_first: Bool = false,
}

pub Mission is Json

// This landscape opens the page, since it has holes to fill and a misleading listing to show.
pub const first_seed = 38

pub fn example(seed: Seed) -> Mission {
  Mission {
    seed,
    corners: outline_round(landscape.villages_of(seed)[3]),
    event: Date { year: 2026, month: 9, day: 14 },
    filters: Filters {
      max_pixel_cm: 300,
      max_days_before: 60,
      max_days_after: 30,
      must_allow_tracing: true,
    },
  }
}

const village_margins = [
  (-205.0, -55.0), (-70.0, -150.0), (130.0, -130.0), (215.0, 10.0), (95.0, 145.0), (-140.0, 120.0),
]

pub fn outline_round(village: Village) -> List<Point> {
  village_margins.map(
    ((east, south)) => grid.nearest_point(village.position.x + east, village.position.y + south)
  )
}

// This stops just short of the edges, which keeps its corners within reach and loses no cell.
const inset = 4

pub const whole_map: List<Point> = [
  Point { x: inset, y: inset },
  Point { x: grid.width - inset, y: inset },
  Point { x: grid.width - inset, y: grid.height - inset },
  Point { x: inset, y: grid.height - inset },
]
