// Steps that take several presses, and the controls that they press.
import test_tabs { BrowserTab, css }

// Turns the list's pages until it comes to the task.
pub fn turn_to_task(tab: BrowserTab, name: Str) {
  while tab.count("Open {name}") == 0 { tab.click(css("#tasks [aria-label='Next page']")) }
}

pub fn open_task(tab: BrowserTab, name: Str) {
  turn_to_task(tab, name)
  tab.click("Open {name}")
}

// Chooses from the menu of places.
pub fn go_to(tab: BrowserTab, place: Str) {
  tab.click("Places")
  tab.click(place)
}

// A scene's dot in the timeline.
pub fn dot_of(name: Str) -> Text { css(".dot[aria-label^='{name},']") }

pub fn use_scene(tab: BrowserTab, name: Str) {
  tab.click(dot_of(name))
  tab.click("Use this scene")
}

// Three corners to draw, as points of the map.
pub const triangle = [(200.0, 300.0), (500.0, 300.0), (400.0, 600.0)]

pub fn click_map(tab: BrowserTab, points: [(F64, F64)]) {
  for (x, y) in points {
    tab.point_at(css("svg.draft"), x, y)
    tab.pointer_down()
    tab.pointer_up()
  }
}
