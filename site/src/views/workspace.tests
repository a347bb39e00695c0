import random
import test_tabs { BrowserTab, css, wait }
import ../rules/grid { Point }
import ../testing/drawings { corners_shown, is_near }
import ../testing/readings { headline }
import ../testing/windows { middle_of, open_window, point_in_window, scroll_to }

with test_tabs

// Drags the east corner straight to the right, 10 px at a time, and says where it ends.
fn drag_east(tab: BrowserTab, moves: Int) -> Point {
  map = tab.bounding_box(css(".layers"))
  (x, y) = middle_of(tab, "Corner 4")
  point_in_window(tab, x, y)
  tab.pointer_down()
  for step in 1..=moves {
    point_in_window(tab, x + 10.0 * F64(step), y)
    expect tab.bounding_box(css(".layers")) == map
    expect (corners_shown(tab)[3].y - 337).abs() <= 2
  }

  tab.pointer_up()
  corners_shown(tab)[3]
}

test "a corner that's dragged east goes east, with the page scrolled down to the tasks" {
  set_time_limit(2m)
  tab = open_window(1440, 900)
  scroll_to(tab, 500.0)
  expect tab.bounding_box(css("html")).y == -500.0
  expect is_near(drag_east(tab, 6), 983, 337) and headline(tab).starts_with("82%")
  tab.click("Undo")
  expect headline(tab).starts_with("85%") and tab.is_disabled("Undo")
  scroll_to(tab, 500.0)
  expect is_near(drag_east(tab, 16), 1105, 337)
}

test "in a large window, a drag ends where it does with the page at its top" {
  set_time_limit(2m)
  tab = open_window(1920, 1000)
  at_top = drag_east(tab, 6)
  tab.click("Undo")
  scroll_to(tab, 400.0)
  expect is_near(drag_east(tab, 6), at_top.x, at_top.y)
}

// The drag is aimed at points of the window, which are drawn at random from the map's part of it.
fn expect_steady_drag(tab: BrowserTab, handle: Str, window_height: Int, seed: Int) {
  var rng = random.new(seed)
  (map, frame) = (tab.bounding_box(css(".layers")), tab.bounding_box(css(".frame")))
  (top, bottom) = (max(frame.y, 0.0), min(frame.y + frame.height, F64(window_height)))
  (start_x, start_y) = middle_of(tab, handle)
  point_in_window(tab, start_x, start_y)
  tab.pointer_down()
  for _ in 0..8 {
    x = (frame.x + 2.0 + rng.float() * (frame.width - 4.0)).round()
    y = (top + 2.0 + rng.float() * (bottom - top - 4.0)).round()
    point_in_window(tab, x, y)
    expect tab.bounding_box(css(".layers")) == map
    (corner_x, corner_y) = middle_of(tab, "Corner 5")
    expect corner_x.is_near(x, 3.0) and corner_y.is_near(y, 3.0)
  }

  tab.pointer_up()
  wait(1s)
}

test "a held corner follows the pointer on a still map, in any window and at any scroll" {
  set_time_limit(5m)
  (width, height) = each((1440, 900), (1920, 1000), (1000, 700), (1440, 1300), (800, 1100))
  tab = open_window(width, height)
  for top in [0, 250, 450, 550] {
    scroll_to(tab, F64(top))
    map = tab.bounding_box(css(".layers"))
    expect_steady_drag(tab, "Corner 5", height, width + top)
    expect tab.bounding_box(css(".layers")).y.is_near(map.y, 1.0)
    tab.click("Undo")
  }
}

// In a narrow window, these headings take more or fewer lines as the drag goes on.
test "the map is still when a drag rewrites a scene's heading, or closes a task" {
  set_time_limit(5m)
  (width, height) = each((390, 800), (1000, 700))
  tab = open_window(width, height)
  for opener in ["See why", "Open H3-1"] {
    for handle in ["Corner 5", css(".middle:nth-child(4)")] {
      tab.click(opener)
      if tab.is_enabled("Show all") { tab.click("Show all") }
      scroll_to(tab, 320.0)
      expect_steady_drag(tab, handle, height, width)
      tab.click("Undo")
    }
  }
}

test "on a wide screen, the map stays beside the tasks, even with a corner held" {
  set_time_limit(2m)
  tab = open_window(1440, 900)
  tab.hover("Corner 4")
  if each(false, true) { tab.pointer_down() }
  scroll_to(tab, 440.0)
  (frame, tasks) = (tab.bounding_box(css(".frame")), tab.bounding_box(css("#tasks")))
  expect frame.y >= 0.0 and frame.y + frame.height <= 900.0 and tasks.y < 500.0
}
