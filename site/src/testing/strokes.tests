// Works out which ground a drawn path encloses, from the path's text alone.
import test_tabs { BrowserTab, css }

pub data Stroke { from: (Int, Int), to: (Int, Int) }

pub fn strokes_drawn(tab: BrowserTab, selector: Str) -> List<Stroke> {
  var path = tab.attribute(css(selector), "d") else panic("the path has no shape")
  for command in ["M", "L", "H", "V", "Z", "h", "v", "z"] {
    path = path.replace(command, ",{command} ")
  }

  var strokes = List<Stroke>(), start = (0, 0), from = (0, 0)
  for step in path.split(',').list()[1..] {
    to = match (step[0], step.words().list().filter_map(word => word.to_int())) {
      ('M' | 'L', [x, y]) => (x, y)
      ('H', [x]) => (x, from.1)
      ('V', [y]) => (from.0, y)
      ('h', [east]) => (from.0 + east, from.1)
      ('v', [south]) => (from.0, from.1 + south)
      ('Z' | 'z', []) => start
      else => panic("that's no step of a path")
    }

    if step[0] == 'M' { start = to } else { strokes.push(Stroke { from, to }) }
    from = to
  }

  strokes
}

// A point is inside if a ray from it crosses the strokes an odd number of times. Rays in all four
// directions have to agree, or else the line has a break in it.
pub fn is_inside(strokes: [Stroke], x: F64, y: F64) -> Bool {
  is_between(crossings(strokes, y), crossings(mirrored(strokes), x), x, y)
}

// The cells of the map in which the point this far from the north-west corner is inside.
pub fn cells_inside(strokes: [Stroke], east: F64, south: F64) -> List<Int> {
  turned = mirrored(strokes)
  rows = List.filled_by(80, row => crossings(strokes, F64(row * 10) + south))
  columns = List.filled_by(120, column => crossings(turned, F64(column * 10) + east))
  List.filled_by(9600, cell => Int(cell)).filter(cell => {
    (column, row) = (cell % 120, cell / 120)
    is_between(rows[row], columns[column], F64(column * 10) + east, F64(row * 10) + south)
  })
}

fn is_between(xs: [F64], ys: [F64], x: F64, y: F64) -> Bool {
  west = xs.count(it => it < x) % 2
  if xs.size % 2 != 0 or ys.size % 2 != 0 or ys.count(it => it < y) % 2 != west {
    panic("the line isn't closed round ({x}, {y})")
  }

  west == 1
}

// How far east each stroke is where it crosses the level `y`.
fn crossings(strokes: [Stroke], y: F64) -> List<F64> {
  strokes.filter(it => (F64(it.from.1) < y) != (F64(it.to.1) < y)).map(it => {
    share = (y - F64(it.from.1)) / F64(it.to.1 - it.from.1)
    F64(it.from.0) + share * F64(it.to.0 - it.from.0)
  })
}

fn mirrored(strokes: [Stroke]) -> List<Stroke> {
  strokes.map(it => Stroke { from: (it.from.1, it.from.0), to: (it.to.1, it.to.0) })
}
