// Paints the clouds that are left once several scenes have been pieced together.
import ../rules/grid
import ../world/archive { Capture }
import ../world/geometry
import ../world/raster { Raster, mix }
import ../world/weather { Billows }
import ./sheet { Color, Sheet }

// Cloud is only left where every scene that covers the place has some.
pub fn merge(captures: [Capture]) -> Raster {
  raster.over_map(grid.cell_size, (x, y) => {
    var thinnest: F64? = none
    for capture in captures {
      if not geometry.holds(capture.outline, x, y) { continue }
      density = capture.clouds.sample(x, y)
      thinnest = min(density, thinnest else density)
    }

    thinnest else (captures.first()?.clouds.sample(x, y) else -1.0)
  })
}

// Fine detail only ever eats into a cloud, so none is painted on a cell that counts as clear.
pub fn clouds(densities: Raster, billows: Billows) -> Sheet {
  sheet.from_pixels(2.0, (x, y) => {
    density = densities.sample(x, y)
    if density <= 0.0 { return sheet.transparent }
    puff = billows.at(x * 6.0, y * 6.0)
    slope = billows.at(x * 6.0 + 22.0, y * 6.0 + 22.0) - puff
    swell = densities.sample(x + 6.0, y + 6.0) - density
    light = (0.85 + 0.3 * slope + 1.1 * swell).clamp(0.0, 1.0)
    Color {
      red: mix(160.0, 255.0, light),
      green: mix(172.0, 255.0, light),
      blue: mix(192.0, 255.0, light),
      opacity: min(density * 5.5 * (2.4 * puff).exp2(), 1.0) * 255.0,
    }
  })
}

// The ground can still be made out in a shadow, so it doesn't count as hidden.
pub fn shadows(densities: Raster) -> Sheet {
  sheet.from_pixels(5.0, (x, y) => {
    Color {
      red: 4.0,
      green: 12.0,
      blue: 24.0,
      opacity: min(densities.sample(x - 8.0, y - 8.0) * 600.0, 85.0),
    }
  })
}
