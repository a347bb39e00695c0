import test_tabs { css, open_tab, wait }
import time { Date }
import ./mission { Mission }
import ./model { Model }
import ./pages { expect_coverage, expect_ranking }

with test_tabs

test "work outlasts a reload, and a copied link opens it in another browser" {
  set_time_limit(2m)
  tab = open_tab("/")
  tab.type("Days after", "45")
  tab.click("Add 2")
  shown = tab.texts(css(".summary, .in-use li"))
  tab.click("Copy link")
  (_, some(fragment)) = (tab.copied() else "").cut('#') else panic("no link was copied")
  other = open_tab("/#{fragment}", browser: "colleague")
  expect other.texts(css(".summary, .in-use li")) == shown and other.is_disabled("Undo")
  tab.type("Days before", "70")
  wait(1s)
  tab.reload()
  expect tab.texts(css(".in-use li")) == shown[1..]
  expect tab.value("Days before") == "70" and tab.value("Days after") == "45"
}

test "a link's own landscape, area and date are ranked, and picks that don't exist are ignored" {
  set_time_limit(2m)
  asked = Mission {
    ..mission.example(11),
    event: Date { year: 2030, month: 2, day: 3 },
    corners: mission.whole_map,
    picks: [-4, 9000],
  }

  tab = open_tab("/")
  tab.visit("/#{link.write(asked)}")
  known = Model(asked)
  expect tab.value("Date of the disaster") == "2030-02-03"
  expect_ranking(tab, asked)
  expect_coverage(tab, known, known.pairs()[0])
}

test "a damaged link is reported, and the example opens" {
  set_time_limit(2m)
  tab = open_tab("/#eyJzZWVk")
  expect tab.is_visible("That link is damaged, so it wasn't opened.")
  expect_ranking(tab, model.opening())
}

test "a drag that was given up doesn't come back with a reload" {
  set_time_limit(2m)
  tab = open_tab("/#{link.write(mission.example(11))}")
  outline = tab.attribute(css("path.guide"), "d")
  tab.hover("Corner 1")
  tab.pointer_down()
  tab.point_at(css("svg.handles"), 100.0, 100.0)
  wait(1s)
  tab.press("escape")
  tab.pointer_up()
  wait(1s)
  tab.reload()
  expect tab.attribute(css("path.guide"), "d") == outline
}

test "a date that was given up doesn't come back with a reload" {
  set_time_limit(2m)
  tab = open_tab("/")
  for day in ["2027-01-08", "1999-01-08"] {
    tab.type(css("input[type=date]"), day)
    wait(1s)
  }

  tab.reload()
  expect tab.value("Date of the disaster") == "2026-09-14"
}

test "work outlasts a damaged link and a reload" {
  set_time_limit(2m)
  tab = open_tab("/")
  tab.type("Days after", "45")
  wait(1s)
  tab.visit("/#eyJzZWVk")
  expect tab.is_visible("That link is damaged, so it wasn't opened.")
  wait(1s)
  tab.reload()
  expect tab.value("Days after") == "45"
}

test "Back from a link goes to the example, and Forward returns to the work" {
  set_time_limit(2m)
  tab = open_tab("/")
  tab.visit("/#{link.write(mission.example(11))}")
  tab.type("Days after", "45")
  wait(1s)
  tab.back()
  wait(1s)
  expect tab.value("Days after") == "30" and tab.address() == "/"
  tab.forward()
  expect tab.value("Days after") == "45"
}
