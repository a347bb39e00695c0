// A made-up river valley, which is always the same for a given seed.
import bitset { BitSet }
import math { tau }
import random { Rng }
import vectors { vec2 }
import extra/perlin { Noise }
import ../rules/grid { Point }
import ../rules/villages { Footprint }
import ./geometry { Position, between, distance_to, heading, partway }
import ./raster { Raster }

pub const last_seed = 999_999
pub type Seed = Int where 1 <= it <= last_seed

pub data Village { name: Text, position: Position, radius: F64 }

// A village covers the cells whose centers are within its radius.
pub fn Village.footprint(self) -> Footprint {
  var cells = BitSet.new()
  for cell in 0..grid.cell_count {
    middle = grid.center(cell)
    if (vec2(F64(middle.x), F64(middle.y)) - @position).length() <= @radius { cells.add(cell) }
  }

  // Rounding up could carry the center over into the next cell.
  center = grid.cell_at(grid.nearest_point(@position.x.floor(), @position.y.floor()))
  Footprint { center, cells }
}

pub data Landscape {
  seed: Seed,
  river: List<Position>,
  streams: List<List<Position>>,
  // Meters above the river.
  heights: Raster,
  // They're in order from west to east.
  villages: List<Village>,
  roads: List<List<Position>>,
}

pub fn Landscape.new(seed: Seed) -> Landscape {
  var rng = random.stream(seed, 0)
  river = meander(edit rng)
  villages = settle(river, edit rng)
  streams =
    List.filled_by(5, i => stream_from(river[river.size * (2 * i + 1) / 10], i % 2 == 0, edit rng))
  roads = connect(villages, edit rng)
  Landscape { seed, heights: shape_valley(seed, river, streams), river, streams, villages, roads }
}

// The villages of `Landscape(seed)`, without the cost of shaping its hills.
pub fn villages_of(seed: Seed) -> List<Village> {
  var rng = random.stream(seed, 0)
  river = meander(edit rng)
  settle(river, edit rng)
}

// The river swings from side to side, and is steered back toward a line across the map.
fn meander(edit rng: Rng) -> List<Position> {
  bends = Noise { grid_spacing: 330.0, seed: rng.next(), octaves: 3 }
  slope = between(edit rng, -0.22, 0.22)
  var position = vec2(-30.0, geometry.height / 2.0 - slope * geometry.width / 2.0)
  var points = List<Position>(), phase = geometry.any_angle(edit rng)
  while position.x < geometry.width + 30.0 {
    points.push(position)
    along = F64(points.size) * 6.0
    phase += 0.11 + 0.09 * bends.sample(along, 0.0)
    drift = position.y - geometry.height / 2.0 - slope * (position.x - geometry.width / 2.0)
    swing = (1.05 + 0.6 * bends.sample(along, 900.0)) * phase.sin()
    position += heading(swing + slope - drift / 300.0).scale(6.0)
  }

  points
}

fn stream_from(mouth: Position, goes_north: Bool, edit rng: Rng) -> List<Position> {
  bends = Noise { grid_spacing: 22.0, seed: rng.next(), octaves: 3, gain: 0.7 }
  bearing = (if goes_north { -tau / 4.0 } else { tau / 4.0 }) + between(edit rng, -0.5, 0.5)
  var points: List<Position> = [mouth]
  for step in 0..rng.between(45, 80) {
    points.push(points[step] + heading(bearing + 1.7 * bends.sample(F64(step), 0.0)).scale(6.0))
  }

  points
}

fn shape_valley(seed: Seed, river: [Position], streams: [List<Position>]) -> Raster {
  brooks = streams.flat_map(stream => stream)
  from_river = raster.over_map(16, (x, y) => distance_to(river, x, y))
  from_brook = raster.over_map(16, (x, y) => distance_to(brooks, x, y))
  hills = Noise { grid_spacing: 210.0, seed: u64(seed), octaves: 5 }
  raster.over_map(5, (x, y) => {
    bump = hills.sample(x, y)
    away = from_river.sample(x, y) / 100.0
    gully = min(0.45 + from_brook.sample(x, y) / 130.0, 1.0)
    (4.0 * away + 7.0 * away * away) * gully * (1.0 + 0.9 * bump) + 5.0 * bump
  })
}

const first_syllables = [
  "Al", "Bren", "Cor", "Dun", "El", "Fen", "Hal", "Kes", "Mar", "Os", "Tam", "Wen",
]

const last_syllables = ["aro", "beck", "dale", "eva", "ford", "holm", "ika", "mere", "oda", "wick"]

// Each village's place along the river, and how far south of it that lies. Some are on the banks,
// and the others are up in the hills.
const sites = [
  (0.13, 42.0), (0.26, -235.0), (0.41, -36.0), (0.58, 38.0), (0.74, 230.0), (0.87, -45.0),
]

fn settle(river: [Position], edit rng: Rng) -> List<Village> {
  firsts = rng.sample(first_syllables, sites.size)
  lasts = rng.sample(last_syllables, sites.size)
  var villages = List<Village>()
  for i, (share, south) in sites {
    x = share * geometry.width
    bank = river.min_by(point => (point.x - x).abs() - point.y * south.sign() * 0.4)
      else panic("the river has points")
    position = vec2(bank.x, (bank.y + south).clamp(70.0, geometry.height - 70.0))
    villages.push(Village {
      name: "{firsts[i]}{lasts[i]}",
      position,
      radius: between(edit rng, 26.0, 38.0),
    })
  }

  villages
}

fn connect(villages: [Village], edit rng: Rng) -> List<List<Position>> {
  stops = villages.map(village => village.position)
  links = [
    (vec2(-10.0, stops[0].y + 90.0), stops[0]),
    (stops[0], stops[2]),
    (stops[2], stops[3]),
    (stops[3], stops[5]),
    (stops[5], vec2(geometry.width + 10.0, stops[5].y - 80.0)),
    (stops[2], stops[1]),
    (stops[1], vec2(stops[1].x - 90.0, -10.0)),
    (stops[3], stops[4]),
    (stops[4], vec2(stops[4].x + 120.0, geometry.height + 10.0)),
  ]
  links.map(((from, to)) => wind(from, to, edit rng))
}

fn wind(from: Position, to: Position, edit rng: Rng) -> List<Position> {
  bends = Noise { grid_spacing: 0.7, seed: rng.next(), octaves: 3 }
  aside = vec2(from.y - to.y, to.x - from.x)
  List.filled_by(41, step => {
    share = F64(step) / 40.0
    partway(from, to, share) + aside.scale(0.6 * share * (1.0 - share) * bends.sample(share, 0.0))
  })
}

test "every landscape has six villages with their own names, all on the map" {
  for seed in [1, 2, 3, 77, 999_999] {
    villages = Landscape(seed).villages
    expect villages == villages_of(seed)
    expect Set.of(villages.map(village => village.name)).size == 6
    expect villages.all(it => 50.0 < it.position.x < 1150.0 and 50.0 < it.position.y < 750.0)
  }
}

test "a village covers the cells whose centers are within its radius, or just on it" {
  found = Village { name: "Tiny", position: vec2(15.0, 15.0), radius: 10.0 }.footprint()
  expect found.center == 121 and found.cells.list() == [1, 120, 121, 122, 241]
  expect villages_of(38).map(it => it.footprint().cells.count()) == [24, 40, 36, 37, 35, 23]
}

test "a center that's nearly in the next cell is still in its own" {
  expect Village { name: "Edge", position: vec2(19.9, 19.9), radius: 30.0 }.footprint().center
    == 121
}
