import test_tabs { BrowserTab, css, open_tab, wait }
import ../link
import ../mission { Mission }
import ../rules/squares
import ../testing/drawings { cells_drawn, color_of, is_cloud, is_zoomed }
import ../testing/model { Model }
import ../testing/readings { headline, task_bar, task_totals }
import ../testing/steps { go_to, open_task }
import ../testing/strokes { cells_inside, strokes_drawn }

with test_tabs

fn open_h4_2() -> BrowserTab {
  tab = open_tab("/")
  tab.click("Add 2")
  open_task(tab, "H4-2")
  tab
}

test "an open task is described and picked out, and Back leaves all as it was" {
  set_time_limit(2m)
  tab = open_tab("/")
  tab.click("Add 2")
  figures = css(".pair, .steps, .in-use, .legend, .totals")
  (before, line) = (tab.texts(figures), tab.attribute(css("path.outline"), "d"))
  open_task(tab, "H4-2")
  expect task_bar(tab)
    == "H4-2, 0.36 km², before: Plover 157 Jul 19, 2026, after: Heron 176 Sep 23, 2026"
  nine = [
    (79, 35), (78, 36), (79, 36), (78, 37), (79, 37), (78, 38), (79, 38), (78, 39), (79, 39),
  ].map(((column, row)) => row * 120 + column)
  expect cells_inside(strokes_drawn(tab, ".task-edge"), 5.0, 5.0) == nine
  expect cells_drawn(tab, ".beyond-task") == nine and tab.count(css(".lit")) == 0
  expect tab.texts(figures) == before and tab.attribute(css("path.outline"), "d") == line
  expect is_zoomed(tab) and tab.texts(css("#tasks [aria-current=true]")) == ["H4-2"]
  tab.click("Back")
  expect headline(tab) == "99%, 35.68 km² of 35.84 km²" and not is_zoomed(tab)
  expect tab.count(css(".task-edge, .beyond-task")) == 0
  expect tab.value("Before and after divider") == "58"
  tab.click("Undo")
  expect headline(tab) == "85%, 30.68 km² of 35.84 km²" and tab.is_disabled("Undo")
}

test "an open task's pictures have the clouds of its own two scenes, which the others filled" {
  set_time_limit(2m)
  tab = open_h4_2()
  known = Model(model.after_adding(["Plover 159", "Heron 176"]))
  sides = [
    ("Before the disaster", "Plover 157", "Plover 159"),
    ("After the disaster", "Heron 176", "Heron 174"),
  ]
  tab.click("Show all")
  for is_open in [true, false] {
    wait(1s)
    for (picture, own, other) in sides {
      filled = List
        .filled_by(9600 / 29, n => n * 29)
        .filter(
          cell => known.sees([known.id_of(other)], cell)
            and not known.sees([known.id_of(own)], cell)
        )
      expect filled.any(cell => is_cloud(color_of(tab, picture, cell))) == is_open
    }

    tab.press("escape")
  }
}

test "a look-only task says so above the map, and fits a phone" {
  set_time_limit(2m)
  tab = open_tab("/")
  tab.resize(360, 740)
  tab.click("Tracing allowed")
  open_task(tab, "H5-1")
  wait(1s)
  expect task_bar(tab)
    .contains(" km², Look only, before: Plover 157 Jul 19, 2026, after: Heron 179 ")
  expect not tab.overflows_horizontally(css("html"))
  expect not tab.overflows_horizontally(css("#tasks [aria-label=Tasks]"))
  expect tab.bounding_box(css(".task-bar")).y >= 0.0 and tab.bounding_box(css(".frame")).y < 500.0
}

type Closer =
  | escape
  | draw
  | inspect
  | undo
  | days
  | date
  | tracing
  | villages
  | size
  | step
  | pair
  | corner
  | place
  | landscape

test "a task closes on drawing, on looking at a scene, and on any change, and stays closed" {
  set_time_limit(5m)
  tab = open_h4_2()
  expect task_bar(tab).starts_with("H4-2")
  match each(Closer.all) {
    :escape => tab.press("escape")
    :draw => tab.click("Draw outline")
    :inspect => tab.click("See why")
    :undo => tab.click("Undo")
    :days => tab.type("Days after", "31")
    :date => tab.type("Date of the disaster", "2026-09-13")
    :tracing => tab.click("Tracing allowed")
    :villages => tab.click("Villages first")
    :size => tab.type("Square size", "1 km")
    :step => tab.click("Add")
    :pair => tab.click(css(".pairs li:first-child button"))
    :corner => tab.press_in("Corner 1", "left")
    :place => go_to(tab, "The whole map")
    :landscape => tab.click("New landscape")
  }

  expect task_bar(tab) == "" and not is_zoomed(tab)
  tab.press("escape")
  tab.click(if tab.is_disabled("Redo") { "Undo" } else { "Redo" })
  expect task_bar(tab) == ""
}

test "a shorter limit on days closes the task, and so does Redo" {
  set_time_limit(2m)
  tab = open_h4_2()
  tab.type("Days before", "30")
  expect task_bar(tab) == "" and task_totals(tab).starts_with("12 tasks in ")
  expect task_totals(tab).contains(" with 27.04 km² of ground.")
  tab.click("Undo")
  open_task(tab, "H4-1")
  expect task_bar(tab).starts_with("H4-1") and not tab.is_disabled("Redo")
  tab.click("Redo")
  expect task_bar(tab) == ""
}

test "dragging a corner closes the task, but doesn't move the map from under the pointer" {
  set_time_limit(2m)
  tab = open_tab("/")
  open_task(tab, "H5-1")
  wait(1s)
  tab.hover("Corner 5")
  tab.pointer_down()
  expect task_bar(tab).starts_with("H5-1")
  tab.point_at(css(".frame"), 300.0, 300.0)
  expect task_bar(tab) == "" and is_zoomed(tab)
}

test "opening a task sets a drawing aside, or ends a look at one scene, and works by the keys" {
  set_time_limit(2m)
  tab = open_tab("/")
  tab.click(each("Draw outline", "See why"))
  tab.press_in("Open H2-1", "enter")
  expect task_bar(tab).starts_with("H2-1, 0.28 km²") and tab.count(css(".draft, .inspection")) == 0
  tab.press("tab")
  expect tab.is_focused("Back")
  tab.press("enter")
  expect task_bar(tab) == "" and tab.is_focused(css("#tasks"))
}

test "the square is all in the frame and across the divider, even in a corner or after a pan" {
  set_time_limit(5m)
  var asked = Mission { ..model.opening(), corners: mission.whole_map }
  asked.square_size = each(squares.SquareSize.all)
  asked.filters.max_pixel_cm = 1000
  asked.picks = List.filled_by(26, n => 56 + n)
  tab = open_tab("/#{link.write(asked)}")
  tab.click("Show tasks")
  for round in 0..2 {
    if round == 1 {
      for _ in 0..9 { tab.press_in(css(".zoomable-frame"), "right") }
    }

    tab.click("Open A1-1")
    wait(1s)
    (frame, square) =
      (tab.bounding_box(css(".frame")), tab.bounding_box(css(".squares rect:first-child")))
    expect square.x.is_near(frame.x, 2.0) and square.y.is_near(frame.y, 2.0)
    expect 0.3 * frame.height < square.height < frame.height
    expect tab.bounding_box(css(".divider")).x.is_near(square.x + square.width / 2.0, 6.0)
  }
}
