// Paints what one or more scenes show between them.
import browser
import ../rules/grid { Cell }
import ../rules/scene { Scene }
import ../shapes
import ../world/archive { Capture }
import ../world/geometry
import ../world/landscape { Landscape }
import ../world/raster { Raster, mix }
import ../world/weather { Billows }
import ./ground
import ./sheet { Color, Sheet }
import ./sky

// What every picture of one landscape is made from.
pub type Studio {
  pub readonly seed: Int,
  pub readonly ground: Sheet,
  villages: Sheet,
  heights: Raster,
  billows: Billows,
}

pub fn Studio.new(landscape: Landscape) -> Studio {
  Studio {
    seed: landscape.seed,
    ground: ground.paint(landscape),
    villages: ground.villages(landscape),
    heights: landscape.heights,
    billows: Billows(1),
  }
}

// `days` is how long after the disaster the scene was taken.
pub data Layer { scene: Scene, capture: Capture, days: Int }

// Each cell comes from the first layer in which it's clear. Ground that none covers is left dark.
pub fn Studio.paint(self, layers: [Layer]) -> Sheet {
  picture = Sheet(ground.full_scale)
  picture.lay(@ground)
  picture.wash("#0d1218b8")
  surfaces = layers.map(layer => @surface(layer))
  for i, layer in reverse layers { picture.lay_within(surfaces[i], outlines([layer])) }
  for i in 1..layers.size {
    picture.lay_within(surfaces[i], Path2D(shapes.blocks(cells_first_seen(layers[i], layers[..i]))))
  }

  densities = sky.merge(layers.map(layer => layer.capture))
  picture.lay_within(sky.shadows(densities), outlines(layers))
  picture.lay_within(sky.clouds(densities, @billows), outlines(layers))
  picture
}

fn cells_first_seen(layer: Layer, earlier: [Layer]) -> List<Cell> {
  var cells = layer.scene.clear
  for other in earlier { cells.remove_all(other.scene.clear) }
  cells.list().map(cell => Cell(cell))
}

fn outlines(layers: [Layer]) -> Path2D {
  path = Path2D()
  for layer in layers {
    for i, corner in layer.capture.outline {
      if i == 0 { path.move_to(corner.x, corner.y) } else { path.line_to(corner.x, corner.y) }
    }
  }

  path
}

// The blur is exaggerated, since a true pixel would be far too small to see on this map.
table scale_for(pixel_cm: Int) -> F64 {
  0..=50    => ground.full_scale
  51..=150  => 1.1
  151..=300 => 0.7
  else      => 0.3
}

// The ground under one scene's clouds. A slight tint lets the eye tell the pieces of a mosaic
// apart.
fn Studio.surface(self, layer: Layer) -> Sheet {
  surface = Sheet(scale_for(layer.scene.listing.pixel_cm))
  surface.lay(@ground)
  if layer.days >= 0 {
    surface.lay(@flood(layer.days))
    surface.lay(@villages, opacity: 0.6)
  }

  surface.wash("hsl({layer.scene.listing.id * 67 % 200 + 30} 50% 60% / 0.07)")
  surface
}

const peak_meters = 6.0
const days_to_halve = 45.0

// The water falls as the days pass, and leaves silt where it has been.
fn Studio.flood(self, days: Int) -> Sheet {
  level = peak_meters * (-F64(days) / days_to_halve).exp2()
  sheet.from_pixels(2.0, (x, y) => {
    height = @heights.sample(x, y)
    if height > peak_meters { return sheet.transparent }
    if height > level {
      return Color { red: 112.0, green: 96.0, blue: 66.0, opacity: 120.0 }
    }

    depth = min((level - height) / 2.5, 1.0)
    Color {
      red: mix(128.0, 52.0, depth),
      green: mix(160.0, 112.0, depth),
      blue: mix(158.0, 142.0, depth),
      opacity: 205.0,
    }
  })
}
