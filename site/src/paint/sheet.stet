// Pictures that are painted out of sight. Each covers the whole map, and its pen works in map
// units.
import browser
import ../world/geometry { Position }

pub type Pen = OffscreenCanvasRenderingContext2D

pub data Sheet { canvas: OffscreenCanvas, pen: Pen }

// `scale` is how many pixels there are to a map unit.
pub fn Sheet.new(scale: F64) -> Sheet {
  canvas = OffscreenCanvas(geometry.width * scale, geometry.height * scale)
  pen = canvas.get_context("2d") else panic("this browser can't paint")
  pen.scale(scale, scale)
  pen.line_cap = :round
  pen.line_join = :round
  Sheet { canvas, pen }
}

// Each part is from 0 to 255.
pub data Color { red: F64, green: F64, blue: F64, opacity: F64 }

pub const transparent = Color { red: 0.0, green: 0.0, blue: 0.0, opacity: 0.0 }

// Asks for the color at the middle of each pixel, which is `spacing` map units across.
pub fn from_pixels(spacing: F64, color_at: fn(F64, F64) -> Color) -> Sheet {
  sheet = Sheet(1.0 / spacing)
  (columns, rows) = (sheet.canvas.width, sheet.canvas.height)
  var bytes = List.filled(columns * rows * 4, u8(0))
  for row in 0..rows {
    for column in 0..columns {
      color = color_at((F64(column) + 0.5) * spacing, (F64(row) + 0.5) * spacing)
      at = (row * columns + column) * 4
      bytes[at] = byte(color.red)
      bytes[at + 1] = byte(color.green)
      bytes[at + 2] = byte(color.blue)
      bytes[at + 3] = byte(color.opacity)
    }
  }

  sheet.pen.put_image_data(ImageData(Uint8ClampedArray(bytes), columns, rows), 0, 0)
  sheet
}

fn byte(part: F64) -> u8 { u8(part.to_int_clamped(0, 255)) }

pub fn Sheet.lay(self, other: Sheet, opacity: F64 = 1.0) {
  @pen.global_alpha = opacity
  @pen.draw_image(other.canvas, 0, 0, geometry.width, geometry.height)
  @pen.global_alpha = 1.0
}

pub fn Sheet.lay_within(self, other: Sheet, shape: Path2D) {
  @pen.save()
  @pen.clip(shape, :nonzero)
  @lay(other)
  @pen.restore()
}

pub fn Sheet.wash(self, color: Str) {
  @pen.fill_style = color
  @pen.fill_rect(0, 0, geometry.width, geometry.height)
}

fn Sheet.trace(self, points: [Position]) {
  for i, point in points {
    if i == 0 { @pen.move_to(point.x, point.y) } else { @pen.line_to(point.x, point.y) }
  }
}

pub fn Sheet.fill(self, corners: [Position], color: Str) {
  @pen.begin_path()
  @trace(corners)
  @pen.fill_style = color
  @pen.fill()
}

pub fn Sheet.stroke(self, points: [Position], color: Str, width: F64) {
  @pen.begin_path()
  @trace(points)
  @pen.stroke_style = color
  @pen.line_width = width
  @pen.stroke()
}
