// Steps and checks that the page tests share.
import test_tabs { BrowserTab, TestColor, css, open_blank_tab, wait }
import ./link
import ./mission { Mission }
import ./model { Model }
import ./rules/grid { Point }

// Reads back every figure of the first four pairs.
pub fn expect_ranking(tab: BrowserTab, asked: Mission) { expect_pairs(tab, Model(asked)) }

pub fn expect_pairs(tab: BrowserTab, known: Model) {
  pairs = known.pairs()
  best = pairs[..min(4, pairs.size)]
  expect tab.texts(css(".pairs header small"))
    == ["{known.before.size} before × {known.after.size} after"]
  expect tab.texts(css(".pair .scene-line")) == best.flat_map(ids => ids.map(id => known.line(id)))
  expect tab.texts(css(".score b")) == best.map(ids => known.percent(known.comparable(ids)))
  expect tab.texts(css(".score small")) == best.map(ids => model.square_km(known.comparable(ids)))
  expect tab.texts(css(".village-share")) == best.filter_map(ids => known.village_share(ids))
}

// As in "85%, 30.68 km² of 35.84 km²".
pub fn headline(tab: BrowserTab) -> Text { tab.texts(css(".summary b, .summary small")).join(", ") }

// Reads back the headline, the legend, and the cells that are hatched on the map.
pub fn expect_coverage(tab: BrowserTab, known: Model, ids: [Int]) {
  cells = known.comparable(ids)
  expect tab.texts(css(".summary b")) == [known.percent(cells)]
  expect tab.texts(css(".summary small"))
    == ["{model.square_km(cells)} of {model.square_km(known.cells.size)}"]
  (before, after, both) = (
    known.cells_seen(ids, false, true),
    known.cells_seen(ids, true, false),
    known.cells_seen(ids, false, false),
  )
  expect tab.texts(css(".legend li")) == [
    "Clear in both {model.square_km(cells)}",
    "Hidden before {model.square_km(before.size)}",
    "Hidden after {model.square_km(after.size)}",
    "Hidden in both {model.square_km(both.size)}",
  ]
  expect cells_drawn(tab, ".holes.lacks_before path") == before
  expect cells_drawn(tab, ".holes.lacks_after path") == after
  expect cells_drawn(tab, ".holes.lacks_both path") == both
}

// Reads back the list of scenes in use, and its download. Those from before come first.
pub fn expect_in_use(tab: BrowserTab, known: Model, ids: [Int]) {
  expect tab.texts(css(".in-use .scene-line")) == ids.map(id => known.line(id))
  expect tab.texts(css(".in-use li > small")) == ids.map(id => known.permission(id))
  expect tab.texts(css(".in-use li:has(.warning) b"))
    == ids.filter(id => known.permission(id) == "No tracing").map(id => known.name(id))
  expect tab.is_visible("Download the list") == not ids.is_empty()
  if ids.is_empty() { return }
  expect download(tab, "Download the list", "scenes-{known.asked.event}.csv")[1..]
    == ids.map(id => {
      listing = known.scenes[id].listing
      [
        listing.name,
        known.side(id),
        "{listing.taken}",
        "{listing.pixel_cm}",
        known.permission(id),
        "{known.shown_by(id) * 4}",
      ].join(",")
    })
}

// Every page of the list of tasks, in rows such as "H4-2 Look only, Plover 157, Heron 179, 0.36
// km²".
pub fn task_rows(tab: BrowserTab) -> List<Text> {
  (previous, next) =
    (css("#tasks [aria-label='Previous page']"), css("#tasks [aria-label='Next page']"))
  while tab.count(previous) > 0 and not tab.is_disabled(previous) { tab.click(previous) }
  var cells = tab.texts(css("#tasks td"))
  while tab.count(next) > 0 and not tab.is_disabled(next) {
    tab.click(next)
    cells += tab.texts(css("#tasks td"))
  }

  cells.chunks(4).map(row => row.join(", "))
}

pub fn task_totals(tab: BrowserTab) -> Text { tab.texts(css("#tasks .totals span")).join(" ") }

// Reads back the list of tasks, its totals, its download, and how many each scene in use is in.
pub fn expect_tasks(tab: BrowserTab, known: Model) {
  tasks = known.tasks()
  expect task_rows(tab) == tasks.map(it => {
    mark = if known.can_trace([it.before, it.after]) { "" } else { " Look only" }
    "{it.name}{mark}, {known.name(it.before)}, {known.name(it.after)}, {model.square_km(it.cells.size)}"
  })

  expect tab.texts(css(".in-use .needed")) == known.in_use().map(id => {
    count = tasks.count(it => [it.before, it.after].has(id))
    if count == 0 { "In no task" } else if count == 1 { "In 1 task" } else { "In {count} tasks" }
  })

  expect tab.is_visible("There are no tasks, since no ground can be compared.") == tasks.is_empty()
  expect tab.is_visible("Download the tasks") == not tasks.is_empty()
  if tasks.is_empty() { return }
  squares = Set.of(tasks.map(it => it.square)).size
  held = known.comparable(known.in_use())
  look_only =
    tasks.filter(it => not known.can_trace([it.before, it.after])).sum(it => it.cells.size)
  var totals = "{tasks.size.with_noun("task", "tasks")} in {squares.with_noun("square", "squares")}, with {model.square_km(held)} of ground."
  if look_only > 0 { totals += " {model.square_km(look_only)} is look only." }
  if held < known.cells.size {
    totals += " {model.square_km(known.cells.size - held)} of your area is in no task."
  }

  expect task_totals(tab) == totals
  rows = downloaded_tasks(tab, "tasks-{known.asked.event}.csv")
  expect rows.map(row => row[..7].join(",")) == tasks.map(it => {
    scenes = [it.before, it.after].map(id => "{known.name(id)},{known.scenes[id].listing.taken}")
    can_trace = if known.can_trace([it.before, it.after]) { "yes" } else { "no" }
    "{it.name},{scenes.join(",")},{it.cells.size * 4},{can_trace}"
  })

  for row in rows {
    fragment = row[7].cut('#').1 else panic("that's no link")
    opened = link.read(fragment) else panic("the link is damaged")
    expect link.task_in(fragment) == row[0]
    expect Mission { ..opened, picks: opened.picks.sorted() }
      == Mission { ..known.asked, picks: known.asked.picks.sorted() }
  }
}

// The cells of each row under the header.
pub fn downloaded_tasks(tab: BrowserTab, name: Str) -> List<List<Text>> {
  lines = download(tab, "Download the tasks", name)
  expect lines[0] == "task,before,before_taken,after,after_taken,hectares,can_trace,link"
  lines[1..].map(line => line.split(',').list().map(cell => Text(cell)))
}

// Presses the button, and gives the lines of the one file that's saved.
fn download(tab: BrowserTab, button: Str, name: Str) -> List<Text> {
  // Chromium drops a download if there have been ten in the last second.
  wait(1s)
  earlier = tab.downloads().size
  tab.click(button)
  [file] = tab.downloads()[earlier..] else panic("there should be one new file")
  expect file.name == name
  file.text().lines().map(line => Text(line))
}

pub fn ids_named(tab: BrowserTab, known: Model, selector: Str) -> List<Int> {
  tab.texts(css("{selector} .scene-line b")).map(name => known.id_of(name))
}

// Reads a path of rectangles such as "M10 0h20v10h-20z" back into cells.
pub fn cells_drawn(tab: BrowserTab, selector: Str) -> List<Int> {
  path = tab.attribute(css(selector), "d") else panic("the path has no shape")
  var cells = List<Int>()
  for block in path.replace("h", " ").replace("v", " ").split('M') {
    [x, y, length, ..] = block.split(' ').list().filter_map(word => word.to_int()) else continue
    for i in 0..length / 10 { cells.push(y / 10 * 120 + x / 10 + i) }
  }

  cells
}

pub fn color_of(tab: BrowserTab, picture: Str, cell: Int) -> TestColor {
  canvas = css("canvas[aria-label='{picture}']")
  scale = tab.bounding_box(canvas).width / 120.0
  tab.color_at(canvas, (F64(cell % 120) + 0.5) * scale, (F64(cell / 120) + 0.5) * scale)
}

pub fn is_cloud(color: TestColor) -> Bool { color.r > 150 and color.b > 185 and color.b >= color.r }

// Turns the list's pages until it comes to the task.
pub fn open_task(tab: BrowserTab, name: Str) {
  while tab.count("Open {name}") == 0 { tab.click(css("#tasks [aria-label='Next page']")) }
  tab.click("Open {name}")
}

// What's above the map, as in "H4-2, 0.36 km², before: Plover 157 Jul 19, 2026, after: …".
pub fn task_bar(tab: BrowserTab) -> Text {
  tab.texts(css(".task-bar :is(.name, .ground > *, .scene-line)")).join(", ")
}

pub fn corners_shown(tab: BrowserTab) -> List<Point> {
  path = tab.attribute(css("path.guide"), "d") else panic("the outline has no shape")
  path.replace("M", "").replace("Z", "").split('L').list().map(pair => {
    [x, y] = pair.words().list().filter_map(word => word.to_int()) else panic("that's no point")
    Point { x, y }
  })
}

// A pointer lands on a whole pixel, which is about one and a half of the map's units.
pub fn is_near(point: Point, x: Int, y: Int) -> Bool {
  (point.x - x).abs() <= 2 and (point.y - y).abs() <= 2
}

pub fn open_window(width: Int, height: Int) -> BrowserTab {
  tab = open_blank_tab()
  tab.resize(width, height)
  tab.visit("/")
  tab
}

// Scrolls the page until this much of it is above the window, or to its end.
pub fn scroll_to(tab: BrowserTab, top: F64) {
  tab.scroll_by(css("html"), 0.0, top + tab.bounding_box(css("html")).y)
  wait(1s)
}

// Moves the pointer to a point of the window, whatever is there.
pub fn point_in_window(tab: BrowserTab, x: F64, y: F64) {
  tab.point_at(css("html"), x, y - tab.bounding_box(css("html")).y)
}

pub fn middle_of(tab: BrowserTab, target: Str) -> (F64, F64) {
  box = tab.bounding_box(target)
  (box.x + box.width / 2.0, box.y + box.height / 2.0)
}

pub fn expect_in_window(tab: BrowserTab, target: Str, window_height: Int) {
  for box in tab.bounding_boxes(target) {
    expect 0.0 <= box.y and box.y + box.height <= F64(window_height)
  }
}
