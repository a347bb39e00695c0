// Paints the landscape as a satellite would see it on a dry, cloudless day.
import browser
import math { tau }
import random { Rng }
import vectors { vec2 }
import extra/perlin { Noise }
import ../world/geometry { Position, between, heading, partway }
import ../world/landscape { Landscape, Village }
import ../world/raster
import ./sheet { Color, Sheet }

pub const full_scale = 2.0

// Each is a hue, a saturation and a lightness.
const crops = [
  (84, 30, 37), (92, 28, 33), (76, 32, 42), (100, 25, 31), (66, 30, 45), (54, 29, 48), (88, 30, 39),
  (44, 22, 41),
]

const greens = ["#2c4a2b", "#35552f", "#3f6035", "#243d26", "#48693a"]
const roofs = ["#b8603f", "#c97b52", "#e4ddd0", "#a14c36", "#cfd3d4", "#8d9299"]

pub fn paint(landscape: Landscape) -> Sheet {
  var rng = random.stream(landscape.seed, 1)
  ground = Sheet(full_scale)
  middle = vec2(geometry.width, geometry.height).scale(0.5)
  paint_fields(
    ground,
    geometry.rectangle(middle, 1550.0, 1350.0, between(edit rng, -0.4, 0.4)),
    edit rng,
  )
  paint_woods(ground, landscape, edit rng)
  ground.lay(hill_shade(landscape))
  paint_water(ground, landscape)
  for road in landscape.roads {
    ground.stroke(road, "#3d3a2c66", 3.0)
    ground.stroke(road, "#d9cdb0", 1.6)
  }

  ground.lay(villages(landscape))
  ground
}

// These have a sheet of their own, so that their roofs can be painted again over a flood.
pub fn villages(landscape: Landscape) -> Sheet {
  var rng = random.stream(landscape.seed, 3)
  roofs_and_streets = Sheet(full_scale)
  for village in landscape.villages {
    paint_village(roofs_and_streets, village, landscape, edit rng)
  }

  roofs_and_streets
}

// Cuts a four-sided plot across its longer way, again and again, until the pieces are fields.
fn paint_fields(ground: Sheet, plot: [Position], edit rng: Rng) {
  [a, b, c, d] = plot else panic("a plot has four corners")
  (across, down) = ((b - a).length(), (d - a).length())
  if across * down < between(edit rng, 140.0, 620.0) { return paint_field(ground, plot, edit rng) }
  cut = between(edit rng, 0.35, 0.65)
  slanted = cut + between(edit rng, -0.07, 0.07)
  if across > down * between(edit rng, 0.6, 1.6) {
    (top, bottom) = (partway(a, b, cut), partway(d, c, slanted))
    paint_fields(ground, [a, top, bottom, d], edit rng)
    paint_fields(ground, [top, b, c, bottom], edit rng)
  } else {
    (left, right) = (partway(a, d, cut), partway(b, c, slanted))
    paint_fields(ground, [a, b, right, left], edit rng)
    paint_fields(ground, [left, right, c, d], edit rng)
  }
}

fn paint_field(ground: Sheet, plot: [Position], edit rng: Rng) {
  (hue, saturation, lightness) = crops[rng.below(crops.size)]
  ground.fill(plot, "hsl({hue} {saturation}% {lightness + rng.between(-3, 3)}%)")
  ground.pen.stroke_style = "#33452a"
  ground.pen.line_width = 0.45
  ground.pen.stroke()
}

// Trees cover the higher ground, and line the water.
fn paint_woods(ground: Sheet, landscape: Landscape, edit rng: Rng) {
  patches = Noise { grid_spacing: 130.0, seed: rng.next(), octaves: 3 }
  wildness = raster.over_map(
    8,
    (x, y) => min(landscape.heights.sample(x, y), 70.0) / 130.0 + patches.sample(x, y),
  )
  ground.lay(sheet.from_pixels(4.0, (x, y) => {
    Color { red: 38.0, green: 62.0, blue: 38.0, opacity: (wildness.sample(x, y) - 0.4) * 5000.0 }
  }))

  for _ in 0..42_000 {
    tree = geometry.anywhere(edit rng)
    if wildness.sample(tree.x, tree.y) > 0.39 or rng.chance(0.02) {
      paint_tree(ground, tree, edit rng)
    }
  }

  for point in landscape.streams.flat_map(stream => stream) + landscape.river {
    for _ in 0..3 {
      paint_tree(
        ground,
        point + heading(geometry.any_angle(edit rng)).scale(between(edit rng, 2.0, 9.0)),
        edit rng,
      )
    }
  }
}

fn paint_tree(ground: Sheet, tree: Position, edit rng: Rng) {
  ground.pen.begin_path()
  ground.pen.arc(tree.x, tree.y, between(edit rng, 1.2, 2.4), 0, tau)
  ground.pen.fill_style = greens[rng.below(greens.size)]
  ground.pen.fill()
}

// The sun is in the north-west.
fn hill_shade(landscape: Landscape) -> Sheet {
  sheet.from_pixels(4.0, (x, y) => {
    rise = landscape.heights.sample(x + 3.0, y + 3.0) - landscape.heights.sample(x - 3.0, y - 3.0)
    if rise > 0.0 {
      Color { red: 240.0, green: 240.0, blue: 180.0, opacity: min(rise * 4.0, 40.0) }
    } else {
      Color { red: 8.0, green: 20.0, blue: 28.0, opacity: min(-rise * 9.0, 95.0) }
    }
  })
}

fn paint_water(ground: Sheet, landscape: Landscape) {
  for stream in landscape.streams { ground.stroke(stream, "#477783", 1.6) }
  ground.stroke(landscape.river, "#a9a377", 11.0)
  ground.stroke(landscape.river, "#3f7280", 9.0)
  ground.stroke(landscape.river, "#2f6076", 5.0)
}

// A village is a patch of blocks, which thins out toward its edge and keeps off the river.
fn paint_village(ground: Sheet, village: Village, landscape: Landscape, edit rng: Rng) {
  angle = geometry.any_angle(edit rng)
  for row in -5..=5 {
    for column in -5..=5 {
      offset =
        heading(angle).scale(F64(column) * 9.0) + heading(angle + tau / 4.0).scale(F64(row) * 7.0)
      block = village.position + offset
      if offset.length() > village.radius * between(edit rng, 0.55, 1.15) { continue }
      if geometry.distance_to(landscape.river, block.x, block.y) < 11.0 { continue }
      paint_block(ground, block, angle, edit rng)
    }
  }
}

fn paint_block(ground: Sheet, center: Position, angle: F64, edit rng: Rng) {
  streets = geometry.rectangle(center, 9.0, 7.0, angle)
  ground.fill(streets, "#8a886699")
  ground.stroke(streets + [streets[0]], "#cfc4a8", 0.7)
  for plot in geometry.rectangle(center, 4.0, 3.0, angle) {
    if rng.chance(0.8) {
      paint_house(ground, plot, angle, edit rng)
    } else {
      paint_tree(ground, plot, edit rng)
    }
  }
}

fn paint_house(ground: Sheet, center: Position, angle: F64, edit rng: Rng) {
  (length, width) = (between(edit rng, 2.2, 3.4), between(edit rng, 1.6, 2.2))
  ground.fill(geometry.rectangle(center + vec2(0.6, 0.6), length, width, angle), "#1c1c16aa")
  ground.fill(geometry.rectangle(center, length, width, angle), roofs[rng.below(roofs.size)])
}
