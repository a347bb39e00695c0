import test_tabs { BrowserTab, css, open_tab, wait }
import ../rules/grid { Point }
import ../testing/comparisons { expect_figures_follow_outline }
import ../testing/drawings { corners_shown, is_near }
import ../testing/model
import ../testing/steps { click_map, triangle }

with test_tabs

test "the ranking follows a corner as it's dragged, even on a zoomed map" {
  set_time_limit(2m)
  tab = open_tab("/")
  tab.click("Zoom in")
  wait(1s)
  tab.hover("Corner 1")
  tab.pointer_down()
  tab.point_at(css("svg.handles"), 350.0, 450.0)
  expect is_near(corners_shown(tab)[0], 350, 450)
  expect_figures_follow_outline(tab)
  tab.pointer_up()
  tab.hover("Corner 6")
  expect is_near(corners_shown(tab)[0], 350, 450)
}

test "a drag that's interrupted changes nothing" {
  set_time_limit(2m)
  tab = open_tab("/")
  tab.type("Days after", "50")
  tab.hover(css(".middle:nth-child(2)"))
  tab.pointer_down()
  tab.point_at(css("svg.handles"), 700.0, 100.0)
  expect corners_shown(tab).size == 7 and is_near(corners_shown(tab)[2], 700, 100)
  tab.press("escape")
  tab.point_at(css("svg.handles"), 600.0, 100.0)
  tab.pointer_up()
  expect corners_shown(tab) == model.opening().corners and tab.value("Days after") == "50"

  corner = model.opening().corners[0]
  tab.finger_down(css("svg.handles"), F64(corner.x), F64(corner.y))
  tab.finger_move(css("svg.handles"), 300.0, 500.0)
  expect is_near(corners_shown(tab)[0], 300, 500)
  tab.cancel_touch()
  expect corners_shown(tab) == model.opening().corners
}

test "corners are moved by the keys, and removed down to the last three" {
  set_time_limit(2m)
  tab = open_tab("/")
  corner = model.opening().corners[0]
  tab.press_in("Corner 1", "left")
  tab.press("down")
  expect corners_shown(tab)[0] == Point { x: corner.x - 10, y: corner.y + 10 }
  tab.double_click("Corner 1")
  for _ in 0..3 { tab.press_in("Corner 1", "delete") }
  expect corners_shown(tab) == model.opening().corners[3..]
  expect tab.is_visible("An outline needs three corners.")
}

test "a second finger doesn't take the corner that the first is holding" {
  set_time_limit(2m)
  tab = open_tab("/")
  corners = model.opening().corners
  tab.finger_down(css("svg.handles"), F64(corners[0].x), F64(corners[0].y))
  tab.finger_down(css("svg.handles"), F64(corners[3].x), F64(corners[3].y), finger: 2)
  tab.finger_move(css("svg.handles"), 950.0, 340.0, finger: 2)
  tab.finger_up(finger: 2)
  tab.finger_up()
  expect corners_shown(tab) == corners
}

test "a drag follows its own finger to the end, wherever another one lands" {
  set_time_limit(2m)
  tab = open_tab("/")
  handles = css("svg.handles")
  corners = model.opening().corners

  // These are a corner, the middle of an edge, and open ground.
  spots = [
    (handles, corners[2]),
    (handles, outlining.middle_of_edge(corners, 4)),
    (css("svg:has(.village)"), Point { x: 200, y: 600 }),
  ]
  for first in [corners[0], outlining.middle_of_edge(corners, 0)] {
    for (layer, second) in spots {
      tab.finger_down(handles, F64(first.x), F64(first.y))
      tab.finger_move(handles, 300.0, 300.0)
      held = corners_shown(tab)
      tab.finger_down(layer, F64(second.x), F64(second.y), finger: 2)
      tab.finger_move(handles, 1000.0, 600.0, finger: 2)
      tab.finger_up(finger: 2)
      expect corners_shown(tab) == held
      tab.finger_move(handles, 350.0, 400.0)
      tab.finger_up()
      expect corners_shown(tab).count(corner => is_near(corner, 350, 400)) == 1
      tab.click("Undo")
      expect corners_shown(tab) == corners and tab.is_disabled("Undo")
    }
  }
}

test "a corner can be added by the keys" {
  set_time_limit(2m)
  tab = open_tab("/")
  tab.press_in("Corner 1", "enter")
  expect corners_shown(tab).size == 7
  tab.press("up")
  expect corners_shown(tab)[1] == Point { x: 557, y: 214 }
}

// Adding, moving and removing corners is enough to make any outline, to within a cell.
test "the keys add, move and remove each corner just as the mouse does" {
  set_time_limit(5m)
  tab = open_tab("/")
  for i, corner in model.opening().corners {
    name = "Corner {i + 1}"
    tab.click(css(".middle:nth-child({i + 1})"))
    expect_same_by_key(tab, name, "enter")
    tab.hover(name)
    tab.pointer_down()
    tab.point_at(css("svg.handles"), F64(corner.x + 10), F64(corner.y))
    tab.pointer_up()
    expect_same_by_key(tab, name, "right")
    tab.double_click(name)
    expect_same_by_key(tab, name, "delete")
  }
}

// The mouse has just made one change to the opening outline.
fn expect_same_by_key(tab: BrowserTab, corner: Str, key: Str) {
  by_mouse = corners_shown(tab)
  tab.click("Undo")
  tab.press_in(corner, key)
  by_key = corners_shown(tab)
  expect by_key != model.opening().corners and by_key.size == by_mouse.size
  for i, point in by_key { expect is_near(by_mouse[i], point.x, point.y) }
  tab.click("Undo")
  expect corners_shown(tab) == model.opening().corners
}

test "wherever a click makes a handle, a double click gives the same outline" {
  set_time_limit(5m)
  tab = open_tab("/")
  drawn = triangle[..] + [(100.0, 600.0)]
  for (x, y) in [drawn[0], drawn[3]] {
    tab.click("Draw outline")
    click_map(tab, drawn + [(x, y)])
    by_one_click = corners_shown(tab)
    tab.click("Draw outline")
    click_map(tab, drawn)
    tab.point_at(css("svg.draft"), x, y)
    tab.double_click(css("svg.draft"))
    expect corners_shown(tab) == by_one_click
  }

  for edge in 1..=4 {
    dot = css(".middle:nth-child({edge})")
    tab.click(dot)
    by_one_click = corners_shown(tab)
    tab.click("Undo")

    // The new corner takes this one's number, and mustn't be taken to have had its click.
    tab.click("Corner {edge % 4 + 1}")
    tab.double_click(dot)
    expect corners_shown(tab) == by_one_click
    tab.click("Undo")
  }
}
