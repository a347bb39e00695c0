import test_tabs { BrowserTab, TestColor, css, open_tab, wait }
import ../rules/grid
import ../testing/comparisons { expect_coverage }
import ../testing/drawings { cells_drawn, color_of, is_cloud, is_zoomed }
import ../testing/model { Model }
import ../testing/steps { go_to }
import ../world/geometry
import ../world/landscape { Landscape }

with test_tabs

fn is_water(color: TestColor) -> Bool { color.b > color.r + 30 and not is_cloud(color) }

test "the headline, the holes and the thumbnail follow the chosen pair" {
  set_time_limit(2m)
  tab = open_tab("/")
  known = Model(model.opening())
  expect_coverage(tab, known, known.pairs()[0])
  tab.click(css(".pairs li:nth-child(2) button"))
  expect_coverage(tab, known, known.pairs()[1])
  expect cells_drawn(tab, ".pairs li:nth-child(3) .comparable")
    == known.cells_seen(known.pairs()[2], true, true)
  expect tab.count(css(".holes")) == 3
  tab.click("Mark holes")
  expect tab.count(css(".holes")) == 0
}

test "low fields are under water only in the picture from after, and high ones never are" {
  set_time_limit(2m)
  tab = open_tab("/")
  known = Model(model.opening())
  valley = Landscape(model.opening().seed)
  busy = valley.river + valley.streams.flat_map(it => it) + valley.villages.map(it => it.position)
  wait(1s)
  var low = 0, high = 0
  for cell in known.cells_seen(known.pairs()[0], true, true).filter(cell => cell % 5 == 0) {
    (x, y) = (F64(cell % 120 * 10 + 5), F64(cell / 120 * 10 + 5))
    height = valley.heights.sample(x, y)
    if geometry.distance_to(busy, x, y) < 40.0 or 3.0 < height < 7.0 { continue }
    expect not is_water(color_of(tab, "Before the disaster", cell))
    expect is_water(color_of(tab, "After the disaster", cell)) == (height <= 3.0)
    if height <= 3.0 { low += 1 } else { high += 1 }
  }

  expect low > 5 and high > 5
}

test "cloud is painted over holes, and not over ground that's counted" {
  set_time_limit(2m)
  tab = open_tab("/")
  known = Model(model.opening())
  wait(1s)
  best = known.pairs()[0]
  for cell in known.cells_seen(best, true, true).filter(cell => cell % 17 == 0) {
    expect not is_cloud(color_of(tab, "Before the disaster", cell))
    expect not is_cloud(color_of(tab, "After the disaster", cell))
  }

  holes = known.cells_seen(best, true, false).filter(cell => cell % 7 == 0)
  expect holes.any(cell => is_cloud(color_of(tab, "After the disaster", cell)))
}

test "the picture is cut at the divider, even when the map is zoomed" {
  set_time_limit(2m)
  tab = open_tab("/")
  tab.type("Before and after divider", "20")
  expect tab.attribute(css("div.picture"), "style")?.contains(" 20%") == true

  // The middle half of the map is now in the frame.
  tab.click("Zoom in")
  wait(1s)
  expect tab.attribute(css("div.picture"), "style")?.contains(" 35%") == true
}

test "a scene that's added clears the cloud from the holes that it fills" {
  set_time_limit(2m)
  tab = open_tab("/")
  known = Model(model.opening())
  wait(1s)
  holes = known.cells_seen(known.pairs()[0], true, false).filter(cell => cell % 7 == 0)
  clouded = holes.filter(cell => is_cloud(color_of(tab, "After the disaster", cell)))
  tab.click("Add 4")
  wait(1s)
  expect clouded.size > 2
    and not clouded.any(cell => is_cloud(color_of(tab, "After the disaster", cell)))
}

test "the scene that's listed as 90% clear has its cloud over Fenbeck" {
  set_time_limit(2m)
  tab = open_tab("/")
  village = Landscape(model.opening().seed).villages[3]
  cell = grid.cell_at(grid.nearest_point(village.position.x, village.position.y))
  tab.click("See why")
  wait(1s)
  expect village.name == "Fenbeck" and is_cloud(color_of(tab, "Plover 178", cell))
  expect not is_cloud(color_of(tab, "After the disaster", cell))
}

test "the bar of coverage and the scale bar are drawn to scale" {
  set_time_limit(2m)
  tab = open_tab("/")
  known = Model(model.opening())
  share = F64(known.comparable(known.pairs()[0])) / F64(known.cells.size)
  bar = tab.bounding_box(css(".bar"))
  expect tab.bounding_box(css(".bar .comparable")).width.is_near(bar.width * share, 1.0)

  // The map is 24 km across, and half of that is in the frame after one zoom.
  frame = tab.bounding_box(css(".frame"))
  expect tab.bounding_box(css(".scale-bar", text: "2 km")).width.is_near(frame.width / 12.0, 1.0)
  tab.click("Zoom in")
  wait(1s)
  expect tab.bounding_box(css(".scale-bar", text: "2 km")).width.is_near(frame.width / 6.0, 1.0)
}

fn expect_in_sight(tab: BrowserTab, target: Str) {
  frame = tab.bounding_box(css(".frame"))
  expect tab.bounding_box(css(".zoomable-frame")) == frame
  box = tab.bounding_box(target)
  expect box.overlaps(frame) and 0.0 <= box.y < 800.0
}

test "a corner that's reached by Tab on a zoomed map is shown, and the map stays in its frame" {
  set_time_limit(2m)
  tab = open_tab("/")
  tab.click("Zoom in")
  tab.click("Zoom in")
  tab.press_in("Corner 3", "tab")
  wait(1s)
  expect_in_sight(tab, "Corner 4")

  // The browser would scroll the page down to where this one was before the map moved.
  go_to(tab, "The whole map")
  tab.click("Zoom in")
  tab.click("Zoom in")
  tab.press_in("Corner 2", "tab")
  wait(1s)
  expect_in_sight(tab, "Corner 3")
}

test "at any zoom, the corner that has the keys is in sight, wherever they take it" {
  set_time_limit(5m)
  tab = open_tab("/")
  for _ in 0..3 {
    tab.click("Zoom in")
    wait(1s)
    for number in 1..=6 {
      tab.focus("Corner {number}")
      wait(1s)
      expect_in_sight(tab, "Corner {number}")
    }

    tab.focus("Before and after divider")
    tab.press("end")
    expect_in_sight(tab, css(".divider .handle"))
  }

  // The frame is now 24 cells across and 16 down, so each of these would leave it.
  tab.focus("Corner 1")
  for key in ["left", "down", "right", "up"] {
    for _ in 0..15 { tab.press(key) }
    wait(1s)
    expect_in_sight(tab, "Corner 1")
  }
}

test "a switch draws and names just the squares that have tasks" {
  set_time_limit(2m)
  tab = open_tab("/")
  expect not tab.is_checked("Show tasks") and tab.count(css(".squares rect")) == 0
  tab.click("Show tasks")
  tab.click("Add 2")
  tasks = Model(model.after_adding(["Plover 159", "Heron 176"])).tasks()
  firsts = tasks.filter(it => it.name.ends_with("-1"))
  expect tab.texts(css(".squares text")) == firsts.map(it => it.square)
  expect tab.count(css(".squares rect")) == 16
  for task in firsts {
    (x, y) = (task.cells[0] % 120 / 10 * 100, task.cells[0] / 1200 * 100)
    place = "[x='{x}'][y='{y}']"
    expect tab.texts(css(".squares rect{place}[width='100'][height='100'] + text{place}"))
      == [task.square]
  }

  tab.type("Days before", "1")
  tab.type("Days after", "1")
  expect tab.is_checked("Show tasks") and tab.count(css(".squares rect")) == 0
}

test "on a phone, the smallest squares are only named once the map is zoomed" {
  set_time_limit(2m)
  tab = open_tab("/")
  tab.click("Show tasks")
  tab.type("Square size", "1 km")
  name = css(".squares text", text: "M4")
  expect tab.is_visible(name)
  tab.resize(360, 740)
  expect not tab.is_visible(name) and tab.count(css(".squares rect")) == 45
  tab.click("Zoom in")
  expect tab.is_visible(name)
}

test "a new landscape starts the map afresh, but for “Show tasks”" {
  set_time_limit(2m)
  tab = open_tab("/")
  tab.click("Show tasks")
  tab.click("Mark holes")
  tab.type("Before and after divider", "20")
  tab.click("Zoom in")
  expect is_zoomed(tab) and not tab.is_checked("Mark holes")
  tab.click("New landscape")
  expect tab.is_checked("Show tasks") and tab.is_checked("Mark holes")
  expect tab.value("Before and after divider") == "58" and not is_zoomed(tab)
}

test "on an open task, the scale bar is 1 km, and half as wide as the square" {
  set_time_limit(2m)
  tab = open_tab("/")
  tab.click("Show tasks")
  tab.click("Open H3-1")
  wait(1s)
  square = tab.bounding_box(css(".squares rect[x='700'][y='200']"))
  expect tab.texts(css(".scale-bar")) == ["1 km"]
  expect tab.bounding_box(css(".scale-bar")).width.is_near(square.width / 2.0, 1.0)
}
