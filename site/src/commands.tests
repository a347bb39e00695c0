import test_tabs { css, open_tab }
import ./testing/comparisons { expect_pairs }
import ./testing/model { Model }

with test_tabs

test "a whole drag, a whole date and a filter are each one step to undo and redo" {
  set_time_limit(2m)
  tab = open_tab("/")
  tab.hover("Corner 1")
  tab.pointer_down()
  tab.point_at(css("svg.handles"), 400.0, 200.0)
  tab.point_at(css("svg.handles"), 300.0, 200.0)
  tab.pointer_up()
  tab.type("Date of the disaster", "2027-03-20")
  tab.type("Days before", "90")
  changed = tab.texts(css(".summary, .pair"))
  tab.click("Undo")
  expect tab.value("Days before") == "60" and tab.value("Date of the disaster") == "2027-03-20"
  tab.click("Undo")
  expect tab.value("Date of the disaster") == "2026-09-14"
  tab.press("ctrl+z")
  expect tab.is_disabled("Undo")
  expect_pairs(tab, Model(model.opening()))
  for _ in 0..3 { tab.click("Redo") }
  expect tab.texts(css(".summary, .pair")) == changed and tab.is_disabled("Redo")
}

test "a new landscape keeps the filters, ends a drawing, and can be undone" {
  set_time_limit(2m)
  tab = open_tab("/")
  villages = tab.texts(css(".village"))
  tab.type("Days after", "45")
  tab.click("Draw outline")
  tab.click("New landscape")
  expect tab.texts(css(".village")) != villages
  expect tab.value("Days after") == "45" and tab.is_visible("Draw outline")
  tab.click("Undo")
  expect tab.texts(css(".village")) == villages
}
