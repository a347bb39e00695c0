import ./sketches { outline }

test "a rectangle has the cells whose centers it holds" {
  expect Area(outline([(12, 4), (38, 4), (38, 16), (12, 16)])).cells == [1, 2, 3, 121, 122, 123]
}

test "a notch is left out" {
  corners = outline([(0, 0), (10, 0), (10, 10), (20, 10), (20, 0), (30, 0), (30, 20), (0, 20)])
  expect Area(corners).cells == [0, 2, 120, 121, 122]
}

test "an outline that crosses itself has both of its loops" {
  expect Area(outline([(0, 0), (40, 20), (40, 0), (0, 20)])).cells == [0, 3, 120, 123]
}

test "an outline with no inside has no cells" {
  expect Area([]).cells.is_empty()
  expect Area(outline([(5, 5), (95, 95), (45, 45)])).cells.is_empty()
}

test "the whole map has every cell" {
  expect Area(outline([(0, 0), (1200, 0), (1200, 800), (0, 800)])).cells.size == 9600
}

test "the direction of drawing doesn't matter" (a: Point, b: Point, c: Point, d: Point) {
  expect Area([a, b, c, d]) == Area([d, c, b, a])
}

test "a diagonal shares out a rectangle's cells" (a: Point, c: Point) {
  (b, d) = (Point { x: c.x, y: a.y }, Point { x: a.x, y: c.y })
  expect (Area([a, b, c]).cells + Area([c, d, a]).cells).sorted() == Area([a, b, c, d]).cells
}
