import random
import test_tabs { BrowserTab, css, open_tab }
import ../link
import ../mission { Mission }
import ../rules/area { Area }
import ../rules/grid { Point }
import ../rules/sketches { outline }
import ../testing/drawings { cells_drawn }
import ../testing/model
import ../testing/readings { headline }
import ../testing/strokes { Stroke, cells_inside, is_inside, strokes_drawn }

with test_tabs

test "the cell that Heron 169 loses to a cloud on the edge is wholly inside the solid line" {
  set_time_limit(2m)
  tab = open_tab("/")
  expect headline(tab) == "85%, 30.68 km² of 35.84 km²"
  (line, dimming) = (strokes_drawn(tab, "path.outline"), strokes_drawn(tab, "path.outside"))
  for x in [850.1, 855.1, 859.9] {
    for y in [250.1, 255.1, 259.9] {
      expect is_inside(line, x, y) and not is_inside(dimming, x, y)
      expect not is_inside(line, x, y - 10.0) and is_inside(dimming, x, y - 10.0)
      expect not is_inside(line, x + 10.0, y) and is_inside(dimming, x + 10.0, y)
    }
  }

  tab.click("Heron 169")
  expect cells_drawn(tab, ".holes path").has(25 * 120 + 85)
}

// The ground inside the solid line, the ground that isn't dimmed and the ground that's counted are
// all the same, out to each corner of each cell.
fn expect_outlined(tab: BrowserTab, corners: [Point]) {
  cells = Area(corners).cells.map(cell => Int(cell))
  expect headline(tab).ends_with(" of {model.square_km(cells.size)}")
  (line, dimming) = (strokes_drawn(tab, "path.outline"), strokes_drawn(tab, "path.outside"))
  for (east, south) in [(0.11, 0.13), (9.89, 0.13), (0.11, 9.87), (9.89, 9.87)] {
    expect cells_inside(line, east, south) == cells
    expect (cells_inside(dimming, east, south) + cells).sorted()
      == List.filled_by(9600, it => Int(it))
  }
}

fn open_outline(tab: BrowserTab, corners: [Point]) {
  tab.visit("/#{link.write(Mission { ..model.opening(), corners: copy corners })}")
}

test "whatever the outline, the ground inside the solid line is just the ground that's counted" {
  set_time_limit(5m)
  var outlines: List<List<Point>> = [
    model.opening().corners,
    mission.whole_map,
    // These are a frame round a gap, a sliver of cells that meet at their corners, and one cell.
    outline([
      (0, 0), (90, 0), (90, 90), (0, 90), (0, 0), (32, 28), (61, 33), (58, 62), (29, 57), (32, 28),
    ]),
    outline([(102, 100), (202, 200), (198, 200), (98, 100)]),
    outline([(1192, 793), (1199, 793), (1195, 799)]),
  ]

  // Most of these cross themselves.
  var rng = random.new(1)
  for size in 3..=14 {
    outlines.push(List.filled_by(size, _ => Point { x: rng.below(1201), y: rng.below(801) }))
  }

  tab = open_tab("/")
  for corners in outlines {
    open_outline(tab, corners)
    expect_outlined(tab, corners)
  }
}

fn first_corner(tab: BrowserTab) -> Point {
  [x, y] = ["cx", "cy"].filter_map(name => tab.attribute("Corner 1", name)?.to_int())
    else panic("the corner has no position")
  Point { x, y }
}

test "the solid line and the dimming keep up with a drag, and go back if it's given up" {
  set_time_limit(2m)
  tab = open_tab("/")
  var corners = model.opening().corners
  tab.hover("Corner 1")
  tab.pointer_down()
  for (x, y) in [(350.0, 450.0), (1100.0, 300.0)] {
    tab.point_at(css("svg.handles"), x, y)
    expect first_corner(tab) != corners[0]
    corners[0] = first_corner(tab)
    expect_outlined(tab, corners)
  }

  tab.press("escape")
  expect_outlined(tab, model.opening().corners)
}

fn length(line: [Stroke]) -> Int {
  line.sum(it => (it.to.0 - it.from.0).abs() + (it.to.1 - it.from.1).abs())
}

test "the solid line goes round each piece, with no stroke to spare, and the guide joins the corners" {
  set_time_limit(2m)
  tab = open_tab("/")
  open_outline(tab, outline([(12, 4), (38, 4), (38, 16), (12, 16)]))
  one = strokes_drawn(tab, "path.outline")
  expect cells_inside(one, 5.0, 5.0) == [1, 2, 3, 121, 122, 123] and length(one) == 100
  expect tab.attribute(css("path.guide"), "d") == "M12 4L38 4L38 16L12 16Z"
  open_outline(tab, outline([(0, 0), (40, 20), (40, 0), (0, 20)]))
  two = strokes_drawn(tab, "path.outline")
  expect cells_inside(two, 5.0, 5.0) == [0, 3, 120, 123] and length(two) == 120
}

test "an outline that holds no cell shows only its guide" {
  set_time_limit(2m)
  tab = open_tab("/")
  corners = outline([(106, 106), (300, 106), (300, 114)])
  open_outline(tab, corners)
  expect_outlined(tab, corners)
  expect strokes_drawn(tab, "path.outline").is_empty()
  expect tab.attribute(css("path.guide"), "d") == "M106 106L300 106L300 114Z"
  expect tab.count(css(".handles circle")) == 6
}
