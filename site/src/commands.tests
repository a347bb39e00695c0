import test_tabs { css, open_tab }
import ./testing/comparisons { expect_coverage, expect_pairs }
import ./testing/model { Model }
import ./testing/readings { filters_shown, headline }

with test_tabs

test "a whole drag, a whole date and a filter are each one step to undo and redo" {
  set_time_limit(2m)
  tab = open_tab("/")
  tab.hover("Corner 1")
  tab.pointer_down()
  tab.point_at(css("svg.handles"), 400.0, 200.0)
  tab.point_at(css("svg.handles"), 300.0, 200.0)
  tab.pointer_up()
  tab.type("Date of the disaster", "2027-03-20")
  tab.type("Days before", "90")
  changed = tab.texts(css(".summary, .pair"))
  tab.click("Undo")
  expect tab.value("Days before") == "60" and tab.value("Date of the disaster") == "2027-03-20"
  tab.click("Undo")
  expect tab.value("Date of the disaster") == "2026-09-14"
  tab.press("ctrl+z")
  expect tab.is_disabled("Undo")
  expect_pairs(tab, Model(model.opening()))
  for _ in 0..3 { tab.click("Redo") }
  expect tab.texts(css(".summary, .pair")) == changed and tab.is_disabled("Redo")
}

test "a new landscape keeps the filters, ends a drawing, and can be undone" {
  set_time_limit(2m)
  tab = open_tab("/")
  villages = tab.texts(css(".village"))
  tab.type("Days after", "45")
  tab.click("Draw outline")
  tab.click("New landscape")
  expect tab.texts(css(".village")) != villages
  expect tab.value("Days after") == "45" and tab.is_visible("Draw outline")
  tab.click("Undo")
  expect tab.texts(css(".village")) == villages
}

test "each Undo takes back just one switch or filter" {
  set_time_limit(2m)
  tab = open_tab("/")
  tab.click("Villages first")
  tab.type("Sharpness", "1.5 m or sharper")
  tab.click("Tracing allowed")
  tab.type("Days after", "45")
  expect headline(tab).starts_with("74%") and filters_shown(tab) == "150 60 45"
  for filters in ["150 60 30", "150 60 30 tracing", "300 60 30 tracing"] {
    tab.click("Undo")
    expect filters_shown(tab) == filters and tab.is_checked("Villages first")
  }

  expect headline(tab).starts_with("85%")
  tab.click("Undo")
  expect not tab.is_checked("Villages first") and tab.is_disabled("Undo")
}

test "the headline follows a slider as it's dragged, and the whole drag is one step to undo" {
  set_time_limit(2m)
  tab = open_tab("/")
  var asked = model.opening()
  tab.hover("Days before")
  tab.pointer_down()
  width = tab.bounding_box("Days before").width
  var passed = List<Int>()
  for share in [0.5, 0.65, 0.8, 0.91] {
    tab.point_at("Days before", share * width, 16.0)
    asked.filters.max_days_before = tab.value("Days before").to_int() else panic("that's no number")
    passed.push(asked.filters.max_days_before)
    known = Model(asked)
    expect_coverage(tab, known, known.in_use())
  }

  tab.pointer_up()
  expect (passed[0], passed[3]) == (90, 170) and headline(tab).starts_with("90%")
  tab.click("Undo")
  expect tab.value("Days before") == "60" and headline(tab).starts_with("85%")
  expect tab.is_disabled("Undo")
}
