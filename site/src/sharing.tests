import test_tabs { css, open_tab, wait }
import time { Date }
import ./mission { Mission }
import ./testing/comparisons { expect_coverage, expect_pairs }
import ./testing/model { Model }
import ./testing/readings { headline, task_bar }
import ./testing/steps { open_task }

with test_tabs

test "work outlasts a reload, and a copied link opens it in another browser" {
  set_time_limit(2m)
  tab = open_tab("/")
  tab.type("Days after", "45")
  tab.click("Add 2")
  shown = tab.texts(css(".summary, .in-use li"))
  tab.click("Copy link")
  (_, some(fragment)) = (tab.copied() else "").cut('#') else panic("no link was copied")
  other = open_tab("/#{fragment}", browser: "colleague")
  expect other.texts(css(".summary, .in-use li")) == shown and other.is_disabled("Undo")
  tab.type("Days before", "70")
  wait(1s)
  tab.reload()
  expect tab.texts(css(".in-use li")) == shown[1..]
  expect tab.value("Days before") == "70" and tab.value("Days after") == "45"
}

test "a link's own landscape, area and date are ranked, and picks that don't exist are ignored" {
  set_time_limit(2m)
  asked = Mission {
    ..mission.example(11),
    event: Date { year: 2030, month: 2, day: 3 },
    corners: mission.whole_map,
    picks: [-4, 9000],
  }

  tab = open_tab("/")
  tab.visit("/#{link.write(asked)}")
  known = Model(asked)
  expect tab.value("Date of the disaster") == "2030-02-03"
  expect_pairs(tab, known)
  expect_coverage(tab, known, known.pairs()[0])
}

test "a damaged link is reported, and the example opens" {
  set_time_limit(2m)
  tab = open_tab("/#eyJzZWVk")
  expect tab.is_visible("That link is damaged, so it wasn't opened.")
  expect_pairs(tab, Model(model.opening()))
}

test "a drag that was given up doesn't come back with a reload" {
  set_time_limit(2m)
  tab = open_tab("/#{link.write(mission.example(11))}")
  outline = tab.attribute(css("path.guide"), "d")
  tab.hover("Corner 1")
  tab.pointer_down()
  tab.point_at(css("svg.handles"), 100.0, 100.0)
  wait(1s)
  tab.press("escape")
  tab.pointer_up()
  wait(1s)
  tab.reload()
  expect tab.attribute(css("path.guide"), "d") == outline
}

test "a date that was given up doesn't come back with a reload" {
  set_time_limit(2m)
  tab = open_tab("/")
  for day in ["2027-01-08", "1999-01-08"] {
    tab.type(css("input[type=date]"), day)
    wait(1s)
  }

  tab.reload()
  expect tab.value("Date of the disaster") == "2026-09-14"
}

test "work outlasts a damaged link and a reload" {
  set_time_limit(2m)
  tab = open_tab("/")
  tab.type("Days after", "45")
  wait(1s)
  tab.visit("/#eyJzZWVk")
  expect tab.is_visible("That link is damaged, so it wasn't opened.")
  wait(1s)
  tab.reload()
  expect tab.value("Days after") == "45"
}

test "Back from a link goes to the example, and Forward returns to the work" {
  set_time_limit(2m)
  tab = open_tab("/")
  tab.visit("/#{link.write(mission.example(11))}")
  tab.type("Days after", "45")
  wait(1s)
  tab.back()
  wait(1s)
  expect tab.value("Days after") == "30" and tab.address() == "/"
  tab.forward()
  expect tab.value("Days after") == "45"
}

test "the address holds the open task, and lets go of it when it's closed" {
  set_time_limit(2m)
  tab = open_tab("/")
  tab.click("Add 2")
  open_task(tab, "H4-2")
  wait(1s)
  address = tab.address()
  other = open_tab(address, browser: "colleague")
  expect task_bar(other).starts_with("H4-2, 0.36 km², ") and task_bar(other) == task_bar(tab)
  expect other.is_disabled("Undo") and not other.is_disabled("Zoom out")
  expect other.texts(css("#tasks [aria-current=true]")) == ["H4-2"]
  tab.click("Copy link")
  expect tab.copied()?.ends_with(address) == true and tab.is_visible("Copied a link to task H4-2.")
  tab.click("Back")
  wait(1s)
  tab.reload()
  expect task_bar(tab) == "" and headline(tab).starts_with("99%")
}

test "a link opens its task at its own size, and one to a task that isn't there opens none" {
  set_time_limit(2m)
  tab = open_tab("/")
  tab.click("Add 4")
  tab.type("Square size", "4 km")
  open_task(tab, "D3-4")
  wait(1s)
  other = open_tab(tab.address(), browser: "colleague")
  expect other.value("Square size") == "four_km"
  expect task_bar(other)
    == "D3-4, 0.04 km², before: Plover 159 Jul 23, 2026, after: Heron 175 Sep 19, 2026"

  two_scenes = Mission { ..model.after_adding([]), square_size: :four_km }
  other.visit("/#{link.write(two_scenes, task: each("D3-4", "", "Z99-0.x"))}")
  expect other.value("Square size") == "four_km" and headline(other).starts_with("85%")
  expect task_bar(other) == "" and other.count(css(".toast")) == 0

  // The name isn't kept for when such a task comes to be.
  other.click("Add 4")
  wait(1s)
  expect task_bar(other) == "" and not other.address().contains("D3-4")
}

test "a link that's followed on an open page zooms to its task, even far from any corner" {
  set_time_limit(2m)
  asked = Mission { ..mission.example(each(38, 11)), corners: mission.whole_map }
  middle = Model(asked).tasks().first_where(it => it.square == "F4") else panic("F4 has no task")
  tab = open_tab("/")
  tab.click("Open G2-1")
  tab.visit("/#{link.write(asked, task: middle.name)}")
  wait(1s)
  expect task_bar(tab).starts_with("F4-1, {model.square_km(middle.cells.size)}, ")
  expect tab.is_disabled("Zoom in")
}

test "a damaged link opens no task, and closes none" {
  set_time_limit(2m)
  tab = open_tab("/#eyJzZWVk.G2-1")
  expect tab.is_visible("That link is damaged, so it wasn't opened.") and task_bar(tab) == ""
  tab.click("Open G2-1")
  wait(1s)
  tab.visit("/#eyJzZWVk.G2-1")
  wait(1s)
  tab.reload()
  expect task_bar(tab).starts_with("G2-1")
}
