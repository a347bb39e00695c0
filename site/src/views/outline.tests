import test_tabs { BrowserTab, css, open_tab, wait }
import ../link
import ../mission { Mission }
import ../rules/grid { Point }
import ../testing/comparisons { expect_coverage, expect_pairs }
import ../testing/drawings { corners_shown, is_near }
import ../testing/model { Model }
import ../testing/steps { go_to }
import ../testing/windows { open_window, scroll_to }

with test_tabs

fn click_map(tab: BrowserTab, points: [(F64, F64)]) {
  for (x, y) in points {
    tab.point_at(css("svg.draft"), x, y)
    tab.pointer_down()
    tab.pointer_up()
  }
}

fn expect_figures_follow_outline(tab: BrowserTab) {
  known = Model(Mission { ..model.opening(), corners: corners_shown(tab) })
  expect_pairs(tab, known)
  expect_coverage(tab, known, known.pairs()[0])
}

const triangle = [(200.0, 300.0), (500.0, 300.0), (400.0, 600.0)]

test "a rectangle of 4 by 3 km is drawn, closed on its first corner, and ranked afresh" {
  set_time_limit(2m)
  tab = open_tab("/")
  tab.click(css(".pairs li:nth-child(3) button"))
  tab.click("Draw outline")
  click_map(tab, [(300.0, 300.0), (500.0, 300.0), (500.0, 450.0), (300.0, 450.0), (304.0, 303.0)])
  expect tab.has_text(css(".summary small"), "of 12.00 km²")
  expect_figures_follow_outline(tab)
}

test "a double click, Enter and the button each finish an outline" {
  set_time_limit(2m)
  tab = open_tab("/")
  tab.click("Draw outline")
  click_map(tab, triangle)
  tab.point_at(css("svg.draft"), 250.0, 550.0)
  tab.double_click(css("svg.draft"))
  expect corners_shown(tab).size == 4 and tab.is_disabled("Zoom out")
  tab.click("Draw outline")
  click_map(tab, triangle + [(50.0, 700.0)])
  tab.press("backspace")
  tab.press("enter")
  expect corners_shown(tab).size == 3
  tab.click("Draw outline")
  click_map(tab, triangle + [(50.0, 700.0), (60.0, 500.0)])
  tab.click("Take back")
  tab.click("Finish")
  expect corners_shown(tab).size == 4 and is_near(corners_shown(tab)[3], 50, 700)
}

test "an outline with no ground is refused, and giving up keeps the old one" {
  set_time_limit(2m)
  tab = open_tab("/")
  tab.click("Draw outline")
  click_map(tab, [(200.0, 300.0), (300.0, 300.0)])
  expect tab.is_disabled("Finish")
  click_map(tab, [(400.0, 300.0)])
  tab.press("enter")
  expect tab.is_visible("That outline holds no ground yet. Add another corner.")
  tab.press("escape")
  expect corners_shown(tab) == model.opening().corners
  tab.click("Draw outline")
  expect tab.count(css(".draft circle")) == 0
  tab.press_in("Stop drawing", "enter")
  expect tab.is_visible("Draw outline")
}

test "the ranking follows a corner as it's dragged, even on a zoomed map" {
  set_time_limit(2m)
  tab = open_tab("/")
  tab.click("Zoom in")
  wait(1s)
  tab.hover("Corner 1")
  tab.pointer_down()
  tab.point_at(css("svg.handles"), 350.0, 450.0)
  expect is_near(corners_shown(tab)[0], 350, 450)
  expect_figures_follow_outline(tab)
  tab.pointer_up()
  tab.hover("Corner 6")
  expect is_near(corners_shown(tab)[0], 350, 450)
}

test "a drag that's interrupted changes nothing" {
  set_time_limit(2m)
  tab = open_tab("/")
  tab.type("Days after", "50")
  tab.hover(css(".middle:nth-child(2)"))
  tab.pointer_down()
  tab.point_at(css("svg.handles"), 700.0, 100.0)
  expect corners_shown(tab).size == 7 and is_near(corners_shown(tab)[2], 700, 100)
  tab.press("escape")
  tab.point_at(css("svg.handles"), 600.0, 100.0)
  tab.pointer_up()
  expect corners_shown(tab) == model.opening().corners and tab.value("Days after") == "50"

  corner = model.opening().corners[0]
  tab.finger_down(css("svg.handles"), F64(corner.x), F64(corner.y))
  tab.finger_move(css("svg.handles"), 300.0, 500.0)
  expect is_near(corners_shown(tab)[0], 300, 500)
  tab.cancel_touch()
  expect corners_shown(tab) == model.opening().corners
}

test "corners are moved by the keys, and removed down to the last three" {
  set_time_limit(2m)
  tab = open_tab("/")
  corner = model.opening().corners[0]
  tab.press_in("Corner 1", "left")
  tab.press("down")
  expect corners_shown(tab)[0] == Point { x: corner.x - 10, y: corner.y + 10 }
  tab.double_click("Corner 1")
  for _ in 0..3 { tab.press_in("Corner 1", "delete") }
  expect corners_shown(tab) == model.opening().corners[3..]
  expect tab.is_visible("An outline needs three corners.")
}

test "a place can be chosen from the menu, even in the middle of drawing" {
  set_time_limit(2m)
  tab = open_tab("/")
  tab.click("Draw outline")
  go_to(tab, "Around Osika")
  expect corners_shown(tab)[0].x == 0
  expect_figures_follow_outline(tab)
  go_to(tab, "The whole map")
  expect tab.has_text(css(".summary small"), "of 384.00 km²")
}

test "a zoomed map goes back to show a place that's out of sight" {
  set_time_limit(2m)
  tab = open_tab("/")
  tab.click("Zoom in")
  tab.click("Zoom in")
  wait(1s)
  go_to(tab, "Around Osika")
  expect tab.is_disabled("Zoom out")
}

test "an outline can be tapped out with a finger, and squashed flat without harm" {
  set_time_limit(2m)
  tab = open_tab("/")
  tab.click("Draw outline")
  for (x, y) in triangle[..] + [triangle[0]] {
    tab.finger_down(css("svg.draft"), x, y)
    tab.finger_up()
  }

  expect corners_shown(tab).size == 3
  tab.hover("Corner 3")
  tab.pointer_down()
  tab.point_at(css("svg.handles"), 400.0, 300.0)
  tab.pointer_up()
  expect tab.is_visible("The outline holds no ground. Draw a larger one.")
  expect tab.texts(css(".summary small")) == ["0.00 km² of 0.00 km²"]
}

test "the Undo button takes back a corner while drawing, as its shortcut does" {
  set_time_limit(2m)
  tab = open_tab("/")
  tab.type("Days after", "45")
  tab.click("Draw outline")
  click_map(tab, triangle)
  tab.click("Undo")
  expect tab.count(css(".draft circle")) == 2 and tab.value("Days after") == "45"
  tab.press("ctrl+z")
  tab.click("Undo")
  expect tab.count(css(".draft circle")) == 0 and tab.is_disabled("Undo")
  tab.click("Stop drawing")
  tab.click("Undo")
  expect tab.value("Days after") == "30"
}

test "an outline can be finished after a look at a scene" {
  set_time_limit(2m)
  tab = open_tab("/")
  tab.click("Draw outline")
  click_map(tab, triangle)
  tab.click("See why")
  expect tab.count(css(".inspection")) == 1
  tab.press("escape")
  tab.click("Keep drawing")
  click_map(tab, [(50.0, 700.0)])
  tab.click("Finish")
  expect corners_shown(tab).size == 4 and is_near(corners_shown(tab)[0], 200, 300)
  expect tab.is_visible("Draw outline")
}

test "choosing a pair or a suggestion doesn't interrupt a drawing" {
  set_time_limit(2m)
  tab = open_tab("/")
  tab.click("Draw outline")
  click_map(tab, triangle)
  tab.click(each("Add 2", css(".pairs li:nth-child(3) button")))
  expect tab.is_visible("Stop drawing") and tab.count(css(".draft circle")) == 3
}

// These are read off the page, so a button that's added later is among them.
fn enabled_buttons(tab: BrowserTab) -> List<Text> {
  labels = tab.screen().split('[').list()[1..].map(rest => Text(rest.cut(']').0))
  labels.filter(label => not label.ends_with(", disabled")).map(label => {
    // A pair's name is followed by its text.
    (name, text) = label.cut_text("km²: ")
    if text is none { label.replace(", on", "") } else { "{name}km²" }
  })
}

// The scenes and the tasks each have buttons for their pages, with the same labels.
fn turn_both_lists(tab: BrowserTab, label: Str) {
  buttons = [css(".catalog [aria-label='{label}']"), css("#tasks [aria-label='{label}']")]
  for button in buttons {
    if not tab.is_disabled(button) { tab.click(button) }
  }
}

fn expect_draft(tab: BrowserTab, line: Text?) {
  if tab.is_visible("Keep drawing") { tab.click("Keep drawing") }
  expect tab.attribute(css(".draft .line"), "d") == line
}

test "only the controls that are meant to can take corners from an unfinished outline" {
  set_time_limit(5m)
  tab = open_tab("/")
  tab.click("Draw outline")
  click_map(tab, triangle)
  tab.hover("Finish")
  line = tab.attribute(css(".draft .line"), "d")
  meant_to = ["Stop drawing", "Take back", "Undo", "Finish"]
  var pressed = 0

  // Going up the page leaves "New landscape", which renames most of the others, until late.
  for label in enabled_buttons(tab).reversed() {
    if meant_to.has(label) or not enabled_buttons(tab).has(label) { continue }
    if tab.count(label) == 1 { tab.click(label) } else { turn_both_lists(tab, label) }
    if label == "Places" { tab.press("escape") }
    if label == "How it works" { tab.click("Close") }
    tab.hover(css("h1"))
    expect_draft(tab, line)
    pressed += 1
  }

  expect pressed > 50
  go_to(tab, "The whole map")
  expect_draft(tab, line)
  tab.visit("/#{link.write(mission.example(11))}")
  expect_draft(tab, line)
}

test "a second finger doesn't take the corner that the first is holding" {
  set_time_limit(2m)
  tab = open_tab("/")
  corners = model.opening().corners
  tab.finger_down(css("svg.handles"), F64(corners[0].x), F64(corners[0].y))
  tab.finger_down(css("svg.handles"), F64(corners[3].x), F64(corners[3].y), finger: 2)
  tab.finger_move(css("svg.handles"), 950.0, 340.0, finger: 2)
  tab.finger_up(finger: 2)
  tab.finger_up()
  expect corners_shown(tab) == corners
}

test "a drag follows its own finger to the end, wherever another one lands" {
  set_time_limit(2m)
  tab = open_tab("/")
  handles = css("svg.handles")
  corners = model.opening().corners

  // These are a corner, the middle of an edge, and open ground.
  spots = [
    (handles, corners[2]),
    (handles, outlining.middle_of_edge(corners, 4)),
    (css("svg:has(.village)"), Point { x: 200, y: 600 }),
  ]
  for first in [corners[0], outlining.middle_of_edge(corners, 0)] {
    for (layer, second) in spots {
      tab.finger_down(handles, F64(first.x), F64(first.y))
      tab.finger_move(handles, 300.0, 300.0)
      held = corners_shown(tab)
      tab.finger_down(layer, F64(second.x), F64(second.y), finger: 2)
      tab.finger_move(handles, 1000.0, 600.0, finger: 2)
      tab.finger_up(finger: 2)
      expect corners_shown(tab) == held
      tab.finger_move(handles, 350.0, 400.0)
      tab.finger_up()
      expect corners_shown(tab).count(corner => is_near(corner, 350, 400)) == 1
      tab.click("Undo")
      expect corners_shown(tab) == corners and tab.is_disabled("Undo")
    }
  }
}

test "a corner can be added by the keys" {
  set_time_limit(2m)
  tab = open_tab("/")
  tab.press_in("Corner 1", "enter")
  expect corners_shown(tab).size == 7
  tab.press("up")
  expect corners_shown(tab)[1] == Point { x: 557, y: 214 }
}

// Adding, moving and removing corners is enough to make any outline, to within a cell.
test "the keys add, move and remove each corner just as the mouse does" {
  set_time_limit(5m)
  tab = open_tab("/")
  for i, corner in model.opening().corners {
    name = "Corner {i + 1}"
    tab.click(css(".middle:nth-child({i + 1})"))
    expect_same_by_key(tab, name, "enter")
    tab.hover(name)
    tab.pointer_down()
    tab.point_at(css("svg.handles"), F64(corner.x + 10), F64(corner.y))
    tab.pointer_up()
    expect_same_by_key(tab, name, "right")
    tab.double_click(name)
    expect_same_by_key(tab, name, "delete")
  }
}

// The mouse has just made one change to the opening outline.
fn expect_same_by_key(tab: BrowserTab, corner: Str, key: Str) {
  by_mouse = corners_shown(tab)
  tab.click("Undo")
  tab.press_in(corner, key)
  by_key = corners_shown(tab)
  expect by_key != model.opening().corners and by_key.size == by_mouse.size
  for i, point in by_key { expect is_near(by_mouse[i], point.x, point.y) }
  tab.click("Undo")
  expect corners_shown(tab) == model.opening().corners
}

test "a double click on the first corner closes the outline, and keeps that corner" {
  set_time_limit(2m)
  tab = open_tab("/")
  tab.click("Draw outline")
  click_map(tab, triangle + [(100.0, 600.0)])
  tab.point_at(css("svg.draft"), 200.0, 300.0)
  tab.double_click(css("svg.draft"))
  expect corners_shown(tab).size == 4
}

test "wherever a click makes a handle, a double click gives the same outline" {
  set_time_limit(5m)
  tab = open_tab("/")
  drawn = triangle[..] + [(100.0, 600.0)]
  for (x, y) in [drawn[0], drawn[3]] {
    tab.click("Draw outline")
    click_map(tab, drawn + [(x, y)])
    by_one_click = corners_shown(tab)
    tab.click("Draw outline")
    click_map(tab, drawn)
    tab.point_at(css("svg.draft"), x, y)
    tab.double_click(css("svg.draft"))
    expect corners_shown(tab) == by_one_click
  }

  for edge in 1..=4 {
    dot = css(".middle:nth-child({edge})")
    tab.click(dot)
    by_one_click = corners_shown(tab)
    tab.click("Undo")

    // The new corner takes this one's number, and mustn't be taken to have had its click.
    tab.click("Corner {edge % 4 + 1}")
    tab.double_click(dot)
    expect corners_shown(tab) == by_one_click
    tab.click("Undo")
  }
}

const square = [(200.0, 200.0), (400.0, 200.0), (400.0, 400.0), (200.0, 400.0)]

test "a double click on “Keep drawing” brings the drawing back, with its corners" {
  set_time_limit(2m)
  tab = open_tab("/")
  tab.click("Draw outline")
  click_map(tab, square)
  tab.click("See why")
  tab.double_click("Keep drawing")
  expect tab.count(css(".draft circle")) == 4 and tab.is_visible("Stop drawing")
  wait(1s)
  tab.click("Stop drawing")
  expect tab.count(css(".draft")) == 0 and tab.is_visible("Draw outline")
  wait(1s)
  tab.double_click("Draw outline")
  expect tab.is_visible("Stop drawing") and tab.count(css(".draft circle")) == 0
}

// A hand that moves between two clicks, or some phones, make the browser count them as separate.
type DoublePress = counted | clicks(gap: Duration) | taps(gap: Duration)

const double_presses: List<DoublePress> = [
  :counted,
  :clicks(0ms),
  :clicks(100ms),
  :clicks(250ms),
  :taps(100ms),
]

fn press_twice(tab: BrowserTab, label: Str, press: DoublePress) {
  button = css(".area-buttons > button:first-of-type")
  expect tab.texts(button) == [label]
  match press {
    :counted => tab.double_click(button)
    :clicks(gap) => for _ in 0..2 {
      tab.click(button)
      wait(gap)
    }
    :taps(gap) => for _ in 0..2 {
      tab.tap(button)
      wait(gap)
    }
  }

  wait(1s)
}

test "whichever label the drawing's button has, a double press does what one press does" {
  set_time_limit(5m)
  tab = open_tab("/")
  for press in double_presses {
    press_twice(tab, "Draw outline", press)
    expect tab.is_focused(css("#map")) and tab.count(css(".draft circle")) == 0
    click_map(tab, square)
    tab.click("See why")
    wait(1s)
    press_twice(tab, "Keep drawing", press)

    // If the button had the focus, Enter would give up where it should finish.
    expect tab.is_focused(css("#map")) and tab.count(css(".draft circle")) == 4
    press_twice(tab, "Stop drawing", press)
    expect tab.count(css(".draft")) == 0 and tab.is_visible("Draw outline")
  }
}

test "in a short window, where its first half scrolls the map under it, a double click adds no corner" {
  set_time_limit(2m)
  tab = open_window(1366, 650)
  tab.click("Draw outline")
  click_map(tab, square)
  tab.click("See why")
  scroll_to(tab, 0.0)
  tab.double_click("Keep drawing")
  tab.press("enter")
  expect corners_shown(tab).size == 4
}
