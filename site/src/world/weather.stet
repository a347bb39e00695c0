// Made-up clouds. A *density* is above zero where there's cloud.
import random { Rng }
import vectors { vec2 }
import extra/perlin { Noise }
import ../rules/grid
import ./geometry { Position, between }
import ./raster { Raster }

const tile_size = 1600.0

// Noise is slow to work out, so every sky is cut from one tile that repeats.
pub type Billows { tile: Raster }

pub fn Billows.new(seed: u64) -> Billows {
  noise = Noise { grid_spacing: tile_size / 5.0, seed, kind: :tiled(5), octaves: 5, gain: 0.58 }
  Billows { tile: Raster(161, 161, tile_size / 160.0, (x, y) => 3.0 * noise.sample(x, y)) }
}

// This is mostly from -1 to 1.
pub fn Billows.at(self, x: F64, y: F64) -> F64 {
  @tile.sample(x.floor_mod(tile_size), y.floor_mod(tile_size))
}

pub type Weather =
  // The higher `gloom` is, the more of the sky is covered. At zero, half of it is.
  | broken(gloom: F64)
  | lone_cloud(center: Position, radius: F64)

// The density at each corner of each cell.
pub fn sky(weather: Weather, billows: Billows, edit rng: Rng) -> Raster {
  wind = geometry.heading(geometry.any_angle(edit rng)).scale(between(edit rng, 0.9, 1.7))
  start = vec2(rng.float(), rng.float()).scale(tile_size)
  raster.over_map(grid.cell_size, (x, y) => {
    billow = billows.at(start.x + x * wind.x - y * wind.y, start.y + x * wind.y + y * wind.x)
    match weather {
      :broken(gloom) => billow + gloom
      :lone_cloud(center, radius) =>
        1.0 - (x - center.x).hypot(y - center.y) / radius + 0.5 * billow
    }
  })
}
