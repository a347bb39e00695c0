import test_tabs { css, open_tab }
import time { Date }
import ./testing/comparisons { expect_pairs }
import ./testing/model { Model }
import ./testing/readings { downloaded_tasks, headline, names_in_use, task_bar, task_totals }

with test_tabs

test "the page opens on an example, with its best pair chosen" {
  set_time_limit(2m)
  tab = open_tab("/")
  expect_pairs(tab, Model(model.opening()))
  expect tab.texts(css(".pair[aria-pressed=true] .place")) == ["1"]
  tab.click(css(".pairs li:nth-child(3) button"))
  expect tab.texts(css(".pair[aria-pressed=true] .place")) == ["3"]
}

test "the README's example runs as shown" {
  set_time_limit(2m)
  tab = open_tab("/")
  expect tab.value("Date of the disaster") == "2026-09-14"
  expect names_in_use(tab) == ["Plover 157", "Heron 174"]
  expect headline(tab) == "85%, 30.68 km² of 35.84 km²"
  expect tab.texts(css(".steps li:first-child b")) == ["Heron 176", "+3.28 km²"]
  tab.click("Add")
  expect headline(tab).starts_with("94%")
  expect tab.texts(css(".steps .scene-line b")) == ["Plover 159", "Heron 175", "Heron 160"]
  tab.click("Add 3")
  expect headline(tab).starts_with("100%")
  expect tab.is_visible("No holes. Every cell is clear before and after.")
  expect task_totals(tab) == "20 tasks in 16 squares, with 35.84 km² of ground."
  tab.click("Open H3-1")
  expect task_bar(tab)
    == "H3-1, 3.36 km², before: Plover 157 Jul 19, 2026, after: Heron 174 Sep 16, 2026"
  tab.click("Back")
  rows = downloaded_tasks(tab, "tasks-2026-09-14.csv")
  expect rows.size == 20 and rows[0][7].contains("/#eyJ")
  expect rows[0][..7].join(",") == "G2-1,Plover 157,2026-07-19,Heron 174,2026-09-16,76,yes"
}

test "more pairs are shown on request" {
  set_time_limit(2m)
  tab = open_tab("/")
  known = Model(model.opening())
  tab.click("Show more of the {known.pairs().size} pairs")
  expect tab.texts(css(".score small"))
    == known.pairs()[..12].map(ids => model.square_km(known.comparable(ids)))
  tab.click("Show fewer")
  expect tab.count(css(".pair")) == 4
}

test "the date and each filter change the ranking" {
  set_time_limit(2m)
  tab = open_tab("/")
  var asked = model.opening()
  tab.type("Date of the disaster", "2027-01-08")
  asked.event = Date { year: 2027, month: 1, day: 8 }
  expect_pairs(tab, Model(asked))
  tab.type("Days before", "100")
  tab.type("Days after", "45")
  asked.filters.max_days_before = 100
  asked.filters.max_days_after = 45
  expect_pairs(tab, Model(asked))
  tab.type("Sharpness", "50 cm or sharper")
  asked.filters.max_pixel_cm = 50
  expect_pairs(tab, Model(asked))
  tab.click("Tracing allowed")
  asked.filters.must_allow_tracing = false
  expect_pairs(tab, Model(asked))
}

test "a leap day, and each end of the range, has the right scenes on each side" {
  set_time_limit(2m)
  tab = open_tab("/")
  var asked = model.opening()
  tab.type("Days before", "180")
  tab.type("Days after", "180")
  asked.filters.max_days_before = 180
  asked.filters.max_days_after = 180
  for day in ["2000-01-01", "2000-02-29", "2028-02-29", "2099-12-31"] {
    tab.type("Date of the disaster", day)
    asked.event = Date.parse(day) else panic("that's no date")
    expect_pairs(tab, Model(asked))
  }
}

test "a date that's out of range is explained, and changes nothing" {
  set_time_limit(2m)
  tab = open_tab("/")
  for day in ["1999-01-08", "1999-12-31", "2100-01-01"] {
    tab.type(css("input[type=date]"), day)
    expect tab.is_visible("Enter a date from 2000 to 2099.")
    expect_pairs(tab, Model(model.opening()))
  }

  tab.focus("Sharpness")
  expect tab.value("Date of the disaster") == "2026-09-14"
  expect not tab.is_visible("Enter a date from 2000 to 2099.")
}

test "the page says which side the filters have emptied" {
  set_time_limit(2m)
  tab = open_tab("/")
  tab.type("Days after", "1")
  expect tab.is_visible("No scene from after the disaster passes the filters.")
  expect tab.texts(css(".summary b")) == ["0%"] and tab.count(css(".holes, .legend")) == 0
  tab.type("Sharpness", "30 cm or sharper")
  tab.type("Days before", "1")
  expect tab.is_visible("No scene passes the filters.")
  tab.type("Days after", "180")
  expect tab.is_visible("No scene from before the disaster passes the filters.")
}

test "the scenes in use can be downloaded" {
  set_time_limit(2m)
  tab = open_tab("/")
  known = Model(model.opening())
  tab.click("Download the list")
  [file] = tab.downloads() else panic("there should be one file")
  expect file.name == "scenes-2026-09-14.csv"
  expect file.text().lines() == [
    "scene,side,taken,pixel_cm,permission,clear_hectares_in_area",
    "Plover 157,before,2026-07-19,300,Open license,{known.shown_by(known.id_of("Plover 157")) * 4}",
    "Heron 174,after,2026-09-16,50,Free for relief,{known.shown_by(known.id_of("Heron 174")) * 4}",
  ]
}

test "the page and its help fit a phone" {
  set_time_limit(2m)
  tab = open_tab("/")
  tab.resize(360, 740)
  expect not tab.overflows_horizontally(css("html"))
  tab.click("How it works")
  expect tab.is_visible("How tasks are made") and tab.is_visible("Putting villages first")
  expect tab.is_visible("What counts") and tab.bounding_box(css("dialog")).width <= 360.0
  tab.click("Close")
  expect not tab.is_visible("What counts")
}

test "a session of random steps breaks nothing" {
  set_time_limit(5m)
  open_tab("/").run_random_steps(60)
}

test "a pair gives each scene's side, date and sharpness" {
  set_time_limit(2m)
  tab = open_tab("/")
  expect tab.texts(css(".pairs li:first-child .scene-line.before small")) == ["Jul 19 · 3 m"]
  expect tab.texts(css(".pairs li:first-child .scene-line.after small")) == ["Sep 16 · 50 cm"]
}
