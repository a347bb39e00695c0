import test_tabs { css, open_tab, wait }
import time { Date }
import ./mission { Mission }
import ./model { Model }
import ./pages { expect_coverage, expect_ranking }

with test_tabs

test "work outlasts a reload, and a copied link opens it in another browser" {
  set_time_limit(2m)
  tab = open_tab("/")
  tab.type("Days after", "45")
  tab.click("Add 2")
  shown = tab.texts(css(".summary, .in-use li"))
  tab.click("Copy link")
  (_, some(fragment)) = (tab.copied() else "").cut('#') else panic("no link was copied")
  other = open_tab("/#{fragment}", browser: "colleague")
  expect other.texts(css(".summary, .in-use li")) == shown and other.is_disabled("Undo")
  tab.type("Days before", "70")
  wait(1s)
  tab.reload()
  expect tab.texts(css(".in-use li")) == shown[1..]
  expect tab.value("Days before") == "70" and tab.value("Days after") == "45"
}

test "a link's own landscape, area and date are ranked, and picks that don't exist are ignored" {
  set_time_limit(2m)
  asked = Mission {
    ..mission.example(11),
    event: Date { year: 2030, month: 2, day: 3 },
    corners: mission.whole_map,
    picks: [-4, 9000],
  }

  tab = open_tab("/")
  tab.visit("/#{link.write(asked)}")
  known = Model(asked)
  expect tab.value("Date of the disaster") == "2030-02-03"
  expect_ranking(tab, asked)
  expect_coverage(tab, known, known.pairs()[0])
}

test "a damaged link is reported, and the example opens" {
  set_time_limit(2m)
  tab = open_tab("/#eyJzZWVk")
  expect tab.is_visible("That link is damaged, so it wasn't opened.")
  expect_ranking(tab, model.opening())
}
