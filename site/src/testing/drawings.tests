// Reads the map's paths and pixels. To find what a line encloses, see strokes.tests.
import test_tabs { BrowserTab, TestColor, css }
import ../rules/grid { Point }

// Reads a path of rectangles such as "M10 0h20v10h-20z" back into cells.
pub fn cells_drawn(tab: BrowserTab, selector: Str) -> List<Int> {
  path = tab.attribute(css(selector), "d") else panic("the path has no shape")
  var cells = List<Int>()
  for block in path.replace("h", " ").replace("v", " ").split('M') {
    [x, y, length, ..] = block.split(' ').list().filter_map(word => word.to_int()) else continue
    for i in 0..length / 10 { cells.push(y / 10 * 120 + x / 10 + i) }
  }

  cells
}

pub fn corners_shown(tab: BrowserTab) -> List<Point> {
  path = tab.attribute(css("path.guide"), "d") else panic("the outline has no shape")
  path.replace("M", "").replace("Z", "").split('L').list().map(pair => {
    [x, y] = pair.words().list().filter_map(word => word.to_int()) else panic("that's no point")
    Point { x, y }
  })
}

// A pointer lands on a whole pixel, which is about one and a half of the map's units.
pub fn is_near(point: Point, x: Int, y: Int) -> Bool {
  (point.x - x).abs() <= 2 and (point.y - y).abs() <= 2
}

pub fn is_zoomed(tab: BrowserTab) -> Bool { not tab.is_disabled("Zoom out") }

pub fn color_of(tab: BrowserTab, picture: Str, cell: Int) -> TestColor {
  canvas = css("canvas[aria-label='{picture}']")
  scale = tab.bounding_box(canvas).width / 120.0
  tab.color_at(canvas, (F64(cell % 120) + 0.5) * scale, (F64(cell / 120) + 0.5) * scale)
}

pub fn is_cloud(color: TestColor) -> Bool { color.r > 150 and color.b > 185 and color.b >= color.r }
