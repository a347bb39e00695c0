// What's in the window once a task or a scene has been opened.
import test_tabs { BrowserTab, css, open_blank_tab, wait }
import ../link
import ../testing/drawings { is_zoomed }
import ../testing/model { Model }
import ../testing/readings { task_bar }
import ../testing/steps { turn_to_task }
import ../testing/windows { expect_in_window, open_window, scroll_to, scroll_to_timeline }

with test_tabs

test "on a laptop or a phone, the heading of what's opened is all in the window" {
  set_time_limit(5m)
  (width, height) = each((1366, 650), (1536, 730), (1440, 900), (390, 800))
  tab = open_window(width, height)
  scroll_to(tab, tab.bounding_box(css("#tasks")).y - 100.0)
  tab.click("Open H3-1")
  wait(1s)
  expect task_bar(tab)
    == "H3-1, 3.36 km², before: Plover 157 Jul 19, 2026, after: Heron 174 Sep 16, 2026"
  expect_in_window(tab, css(".task-bar :is(.name, .scene-line, button), .divider .handle"), height)
  tab.click("Back")
  scroll_to(tab, 900.0)
  tab.click("Plover 178, 17 days after: 24% clear")
  wait(1s)
  expect tab.texts(css(".inspection > b")) == ["24%"]
  expect tab.has_text(css(".inspection"), "of your area is clear in Plover 178")
  expect_in_window(tab, css(".inspection"), height)
}

type Opener = task_by_mouse | task_by_keys | task_by_link | dot | table_row | see_why

test "whatever opens a task or a scene, from anywhere, shows its heading and the map's top" {
  set_time_limit(10m)
  (width, height) = each((1920, 600), (1280, 800), (1000, 500), (844, 390), (320, 568))
  tab = open_window(width, height)
  for top in [0.0, 9000.0] {
    for opener in Opener.all {
      scroll_to(tab, top)
      match opener {
        :task_by_mouse => tab.click("Open F4-1")
        :task_by_keys => tab.press_in("Open G2-1", "enter")
        :task_by_link => tab.visit("/#{link.write(model.opening(), task: "H3-1")}")
        :dot => {
          scroll_to_timeline(tab, room: 300.0)
          tab.click("Heron 179, 19 days after: 94% clear (Can't be traced)")
        }
        :table_row => tab.click(css(".catalog tbody tr:last-child button"))
        :see_why => tab.click("See why")
      }

      wait(1s)
      expect_in_window(tab, css(".task-bar, .inspection"), height)
      expect tab.bounding_box(css(".frame")).y + 100.0 <= F64(height)
      tab.click("Back")
    }
  }
}

test "opening a scene doesn't scroll a window that already shows the whole map" {
  set_time_limit(2m)
  tab = open_window(1440, 900)
  tab.click("See why")
  wait(1s)
  expect tab.count(css(".inspection")) == 1 and tab.bounding_box(css("html")).y == 0.0
}

test "a page that's loaded from a task's link shows its heading, but a reload keeps its place" {
  set_time_limit(2m)
  tab = open_blank_tab()
  tab.resize(844, 390)
  tab.visit("/#{link.write(model.opening(), task: "H3-1")}")
  wait(1s)
  expect_in_window(tab, css(".task-bar"), 390)
  expect is_zoomed(tab) and tab.bounding_box(css(".frame")).y + 100.0 <= 390.0
  scroll_to(tab, 900.0)
  tab.reload()
  wait(1s)
  expect task_bar(tab).starts_with("H3-1,") and tab.bounding_box(css("html")).y == -900.0
}

const divider = "Before and after divider"

// Where the task's ground is, from the frame's top left corner.
fn ground_in_frame(tab: BrowserTab) -> (F64, F64) {
  (ground, frame) = (tab.bounding_box(css(".task-edge")), tab.bounding_box(css(".frame")))
  ((ground.x - frame.x).round(), (ground.y - frame.y).round())
}

test "tabbing to an open task's divider leaves the map on the task" {
  set_time_limit(2m)
  tab = open_window(1440, 900)
  tab.press_in("Open H3-1", "enter")
  wait(1s)
  opened = ground_in_frame(tab)
  while not tab.is_focused(divider) { tab.press("tab") }
  wait(1s)
  expect ground_in_frame(tab) == opened and task_bar(tab).starts_with("H3-1,")
  tab.press("right")
  expect tab.value(divider) == "51"
  tab.press("tab")
  expect tab.is_focused("Mark holes")
  tab.press("shift+tab")
  tab.press("left")
  expect tab.value(divider) == "50"
  expect ground_in_frame(tab) == opened and task_bar(tab).starts_with("H3-1,")
}

test "every task's ground stays in sight at each Tab, to its divider and back from beyond it" {
  set_time_limit(10m)
  (width, height) = each((1440, 900), (1536, 730))
  tab = open_window(width, height)
  tasks = Model(model.opening()).tasks()
  expect tasks.size == 15
  for task in tasks {
    turn_to_task(tab, task.name)
    tab.press_in("Open {task.name}", "enter")
    wait(1s)
    opened = ground_in_frame(tab)
    for (key, goal) in [("tab", divider), ("tab", "Show tasks"), ("shift+tab", divider)] {
      while not tab.is_focused(goal) {
        tab.press(key)
        expect ground_in_frame(tab) == opened
        expect_in_window(tab, css(".task-edge"), height)
      }

      if goal == divider {
        expect_in_window(tab, css(".task-bar, .divider .handle"), height)
      }
    }

    expect task_bar(tab).starts_with("{task.name},")
  }
}

test "once a task has closed, Tab reaches the corners again" {
  set_time_limit(2m)
  tab = open_window(1440, 900)
  tab.press_in("Open H3-1", "enter")
  tab.press("escape")
  tab.press_in(css(".zoomable-frame"), "tab")
  expect tab.is_focused("Corner 1")
}
