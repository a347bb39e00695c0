// What's in the window once a task or a scene has been opened.
import test_tabs { css, wait }
import ../pages { expect_in_window, open_window, scroll_to, task_bar }

with test_tabs

test "on a laptop or a phone, the heading of what's opened is all in the window" {
  set_time_limit(5m)
  (width, height) = each((1366, 650), (1536, 730), (1440, 900), (390, 800))
  tab = open_window(width, height)
  scroll_to(tab, tab.bounding_box(css("#tasks")).y - 100.0)
  tab.click("Open H3-1")
  wait(1s)
  expect task_bar(tab)
    == "H3-1, 3.36 km², before: Plover 157 Jul 19, 2026, after: Heron 174 Sep 16, 2026"
  expect_in_window(tab, css(".task-bar :is(.name, .scene-line, button), .divider .handle"), height)
  tab.click("Back")
  scroll_to(tab, 900.0)
  tab.click("Plover 178, 17 days after: 24% clear")
  wait(1s)
  expect tab.texts(css(".inspection > b")) == ["24%"]
  expect tab.has_text(css(".inspection"), "of your area is clear in Plover 178")
  expect_in_window(tab, css(".inspection"), height)
}
