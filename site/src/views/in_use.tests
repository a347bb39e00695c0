import test_tabs { BrowserTab, css, open_tab }
import time { Date }
import ../link
import ../mission { Mission }
import ../rules/sketches { outline }
import ../testing/comparisons { expect_in_use }
import ../testing/model { Model }
import ../testing/readings { headline, names_in_use, tips }

with test_tabs

fn ids_of(known: Model, names: [Str]) -> List<Int> { names.map(name => known.id_of(name)) }

test "a scene that forbids tracing says so, and goes from the list once tracing is required" {
  set_time_limit(2m)
  tab = open_tab("/")
  var asked = model.opening()
  tab.click("Tracing allowed")
  asked.filters.must_allow_tracing = false
  loose = Model(asked)
  expect_in_use(tab, loose, ids_of(loose, ["Plover 157", "Heron 179"]))
  tab.click("Heron 174")
  tab.click("Use this scene")
  expect_in_use(tab, loose, ids_of(loose, ["Plover 157", "Heron 179", "Heron 174"]))
  expect tab.texts(css(".in-use li > small")) == ["Open license", "No tracing", "Free for relief"]
  tab.click("Heron 179")
  expect tab.texts(css(".inspection small")) == ["Oct 3, 2026 · 19 days after · 50 cm · No tracing"]
  tab.click("Tracing allowed")
  expect tab.texts(css(".inspection .badge")) == ["Can't be traced"]
  expect_in_use(tab, Model(model.opening()), ids_of(loose, ["Plover 157", "Heron 174"]))
}

test "no chosen scene is listed or downloaded while it's shut out, for any of the five reasons" {
  set_time_limit(2m)
  var asked = model.opening()
  known = Model(asked)
  too_old_late_coarse_locked = ids_of(known, ["Heron 155", "Plover 182", "Petrel 158", "Heron 179"])
  usable = ids_of(known, ["Heron 172", "Heron 175", "Heron 176"])
  asked.picks = too_old_late_coarse_locked + usable
  tab = open_tab("/#{link.write(asked)}")
  expect_in_use(tab, known, usable)

  // Heron 175 was taken on this day, and Plover 182 is no longer too late.
  tab.type("Date of the disaster", "2026-09-19")
  asked.event = Date { year: 2026, month: 9, day: 19 }
  expect_in_use(tab, Model(asked), ids_of(known, ["Heron 172", "Plover 182", "Heron 176"]))
}

test "the download follows a scene that stands in, and there's none without a pair" {
  set_time_limit(2m)
  tab = open_tab("/")
  var asked = model.opening()
  tab.click(css(".pairs li:nth-child(3) button"))
  known = Model(asked)
  expect_in_use(tab, known, ids_of(known, ["Plover 157", "Heron 176"]))
  tab.type("Days after", "8")
  asked.filters.max_days_after = 8
  expect_in_use(tab, Model(asked), ids_of(known, ["Plover 157", "Heron 174"]))
  tab.type("Days after", "1")
  asked.filters.max_days_after = 1
  expect_in_use(tab, Model(asked), [])
}

test "a filter that empties one side costs no scene that was chosen on the other" {
  set_time_limit(2m)
  tab = open_tab("/")
  tab.click("Add 2")
  tab.type("Days before", "30")
  suggested = tab.texts(css(".steps li:first-child .scene-line b"))
  tab.click(css(".steps li:first-child button"))
  meanwhile = headline(tab)
  tab.type("Days before", "60")
  expect names_in_use(tab).sorted()
    == ["Heron 168", "Heron 172", "Heron 174", "Heron 176", "Plover 157", "Plover 159"]
  expect headline(tab) == "99%, 35.68 km² of 35.84 km²"
  expect suggested == ["Heron 168"] and meanwhile == "99%, 35.56 km² of 35.84 km²"
}

test "a stand-in gives way when a chosen scene on its side passes again" {
  set_time_limit(2m)
  tab = open_tab("/")
  tab.click("Add 2")
  tab.type("Days before", "30")
  expect names_in_use(tab) == ["Heron 172", "Heron 174", "Heron 176"]
  expect headline(tab) == "75%, 27.04 km² of 35.84 km²"
  tab.type("Days before", "60")
  expect names_in_use(tab) == ["Plover 157", "Plover 159", "Heron 174", "Heron 176"]
  expect headline(tab) == "99%, 35.68 km² of 35.84 km²"
}

test "removing a scene makes the stand-in a chosen one" {
  set_time_limit(2m)
  tab = open_tab("/")
  tab.click("Add 2")
  tab.type("Days before", "30")
  tab.click("Remove Heron 174")
  tab.type("Days before", "60")
  expect names_in_use(tab) == ["Heron 172", "Plover 157", "Plover 159", "Heron 176"]
}

fn open_with_pair(before: Str, after: Str) -> BrowserTab {
  known = Model(model.opening())
  place = known.pairs().find(ids_of(known, [before, after])) else panic("there's no such pair")
  tab = open_tab("/")
  while tab.count(css(".pair")) <= place { tab.click(css(".pairs footer button:first-child")) }
  tab.click(css(".pairs li:nth-child({place + 1}) button"))
  tab
}

test "the stand-in suits the chosen scene, and needn't be from the best pair" {
  set_time_limit(2m)
  tab = open_with_pair("Plover 157", "Heron 175")
  tab.type("Days before", "30")
  expect names_in_use(tab) == ["Heron 168", "Heron 175"]
  expect headline(tab) == "37%, 13.56 km² of 35.84 km²"
  expect tab.texts(css(".pairs li:first-child .scene-line b")) == ["Heron 172", "Heron 174"]
}

test "choices outlast the best pair taking over, and a side with no usable scene" {
  set_time_limit(2m)
  tab = open_with_pair("Plover 157", "Heron 176")
  var asked = model.opening()
  tab.type("Days before", "30")
  tab.type("Days after", "5")
  asked.filters.max_days_before = 30
  asked.filters.max_days_after = 5
  known = Model(asked)
  expect_in_use(tab, known, ids_of(known, ["Heron 172", "Heron 174"]))
  expect headline(tab) == "74%, 26.60 km² of 35.84 km²"
  expect tips(tab) == ["Look 180 days after", "+1.84 km²"]
  tab.type("Days before", "60")
  tab.type("Days after", "1")
  expect names_in_use(tab).is_empty()
  tab.type("Days after", "30")
  expect names_in_use(tab) == ["Plover 157", "Heron 176"]
  expect headline(tab) == "72%, 26.08 km² of 35.84 km²"
}

test "of two stand-ins that show as much and are as sharp, the one nearer the disaster is used" {
  set_time_limit(2m)
  corners = outline([(660, 290), (730, 290), (730, 360), (660, 360)])
  tab = open_tab("/#{link.write(Mission { ..model.opening(), corners })}")
  tab.type("Date of the disaster", "2026-11-08")
  tab.click(css(".pairs li:nth-child(3) button"))
  expect names_in_use(tab) == ["Heron 174", "Plover 193"]
  tab.type("Days before", "30")
  expect names_in_use(tab) == ["Plover 189", "Plover 193"]
  expect headline(tab) == "100%, 1.96 km² of 1.96 km²"
  for (name, timing, status) in [
    ("Plover 189", "1 day before", "In use"),
    ("Plover 185", "14 days before", "Usable"),
  ] {
    [row] =
      tab.texts(css(".catalog tbody tr", showing: name)) else panic("{name} should have a row")
    expect row.contains(" {timing} 3 m ") and row.ends_with(" 100% Open license {status}")
  }
}
