import test_tabs { BrowserTab, css }
import ../pages { corners_shown, headline, is_near, middle_of, open_window, point_in_window }
import ../pages { scroll_to }
import ../rules/grid { Point }

with test_tabs

// Drags the east corner straight to the right, 10 px at a time, and says where it ends.
fn drag_east(tab: BrowserTab, moves: Int) -> Point {
  map = tab.bounding_box(css(".layers"))
  (x, y) = middle_of(tab, "Corner 4")
  point_in_window(tab, x, y)
  tab.pointer_down()
  for step in 1..=moves {
    point_in_window(tab, x + 10.0 * F64(step), y)
    expect tab.bounding_box(css(".layers")) == map
    expect (corners_shown(tab)[3].y - 337).abs() <= 2
  }

  tab.pointer_up()
  corners_shown(tab)[3]
}

test "a corner that's dragged east goes east, with the page scrolled down to the tasks" {
  set_time_limit(2m)
  tab = open_window(1440, 900)
  scroll_to(tab, 500.0)
  expect tab.bounding_box(css("html")).y == -500.0
  expect is_near(drag_east(tab, 6), 983, 337) and headline(tab).starts_with("82%")
  tab.click("Undo")
  expect headline(tab).starts_with("85%") and tab.is_disabled("Undo")
  scroll_to(tab, 500.0)
  expect is_near(drag_east(tab, 16), 1105, 337)
}

test "in a large window, a drag ends where it does with the page at its top" {
  set_time_limit(2m)
  tab = open_window(1920, 1000)
  at_top = drag_east(tab, 6)
  tab.click("Undo")
  scroll_to(tab, 400.0)
  expect is_near(drag_east(tab, 6), at_top.x, at_top.y)
}
