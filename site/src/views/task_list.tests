import test_tabs { BrowserTab, css, open_tab, wait }
import ../link
import ../mission { Mission }
import ../testing/comparisons { expect_tasks }
import ../testing/drawings { cells_drawn }
import ../testing/model { Model }
import ../testing/readings { downloaded_tasks, task_bar, task_rows, task_totals }
import ../testing/steps { go_to, use_scene }

with test_tabs

fn rows_of(tab: BrowserTab, squares: [Str]) -> List<Text> {
  task_rows(tab).filter(row => squares.any(square => row.starts_with("{square}-")))
}

test "the example has a task in each of 15 squares, and the same ground at every size" {
  set_time_limit(2m)
  tab = open_tab("/")
  rows = task_rows(tab)
  expect task_totals(tab)
    == "15 tasks in 15 squares, with 30.68 km² of ground. 5.16 km² of your area is in no task."
  expect rows.size == 15 and rows.all(row => row.contains("-1, Plover 157, Heron 174, "))
  expect [rows[0], rows[1], rows[2], rows[14]] == [
    "G2-1, Plover 157, Heron 174, 0.76 km²",
    "H2-1, Plover 157, Heron 174, 0.28 km²",
    "E3-1, Plover 157, Heron 174, 0.08 km²",
    "H5-1, Plover 157, Heron 174, 1.88 km²",
  ]
  tab.type("Square size", "1 km")
  expect task_totals(tab).starts_with("45 tasks in 45 squares, with 30.68 km² ")
  expect_tasks(tab, Model(Mission { ..model.opening(), square_size: :one_km }))
  tab.type("Square size", "4 km")
  expect task_totals(tab).starts_with("6 tasks in 6 squares, with 30.68 km² ")
  expect rows_of(tab, ["D2"]) == ["D2-1, Plover 157, Heron 174, 15.00 km²"]
  tab.click("Undo")
  expect task_rows(tab).size == 45 and tab.value("Square size") == "one_km"
}

test "the size outlasts a new outline, a new landscape and a reload" {
  set_time_limit(2m)
  tab = open_tab("/")
  tab.type("Square size", "4 km")
  go_to(tab, "The whole map")
  tab.click("New landscape")
  wait(1s)
  tab.reload()
  expect tab.value("Square size") == "four_km"
}

test "with more scenes a square has several tasks, and each scene says how many need it" {
  set_time_limit(2m)
  tab = open_tab("/")
  tab.click("Add 2")
  expect task_totals(tab).starts_with("19 tasks in 16 squares, with 35.68 km² ")
  expect rows_of(tab, ["H3", "J4"]) == [
    "H3-1, Plover 157, Heron 174, 3.36 km²",
    "H3-2, Plover 159, Heron 174, 0.64 km²",
    "J4-1, Plover 159, Heron 174, 0.04 km²",
  ]
  expect tab.texts(css(".in-use b, .in-use .needed")) == [
    "Plover 157", "In 12 tasks", "Plover 159", "In 7 tasks", "Heron 174", "In 14 tasks",
    "Heron 176", "In 5 tasks",
  ]
}

test "a sharper scene takes a square that it shows as much of, and a poor one is in no task" {
  set_time_limit(2m)
  tab = open_tab("/")
  at_first = task_rows(tab)
  use_scene(tab, "Heron 172")
  expect task_totals(tab).starts_with("16 tasks in 15 squares, with 30.84 km² ")
  expect rows_of(tab, ["G3", "H3"]) == [
    "G3-1, Heron 172, Heron 174, 4.00 km²",
    "H3-1, Plover 157, Heron 174, 3.36 km²",
    "H3-2, Heron 172, Heron 174, 0.16 km²",
  ]
  tab.click("Remove Heron 172")
  use_scene(tab, "Heron 162")
  expect task_rows(tab) == at_first
  expect tab.texts(css(".in-use li:nth-child(2) :is(b, .needed)")) == ["Heron 162", "In no task"]
}

test "only ground that no two scenes in use would let us trace is look only" {
  set_time_limit(2m)
  tab = open_tab("/")
  tab.click("Tracing allowed")
  expect task_rows(tab).count(row => row.contains(" Look only, Plover 157, Heron 179, ")) == 15
  expect task_totals(tab)
    .starts_with("15 tasks in 15 squares, with 32.28 km² of ground. 32.28 km² is look only. ")
  use_scene(tab, "Heron 174")
  rows = task_rows(tab)
  expect rows.size == 18 and task_totals(tab).contains(" 1.60 km² is look only. ")
  expect rows.filter(row => row.contains("Look only")).map(row => Text(row[..4]))
    == ["H4-2", "I4-2", "H5-2"]
  expect rows_of(tab, ["I4"])
    == ["I4-1, Plover 157, Heron 174, 1.88 km²", "I4-2 Look only, Plover 157, Heron 179, 1.12 km²"]
  saved = downloaded_tasks(tab, "tasks-2026-09-14.csv")
  expect saved.filter(row => row[6] == "no").map(row => row[0]) == ["H4-2", "I4-2", "H5-2"]
}

test "with every suggestion taken, the tasks hold all of the area" {
  set_time_limit(2m)
  tab = open_tab("/")
  tab.click("Add 4")
  tab.type("Square size", "4 km")
  expect task_totals(tab) == "15 tasks in 7 squares, with 35.84 km² of ground."
  expect rows_of(tab, ["D3"]) == [
    "D3-1, Plover 157, Heron 176, 4.76 km²",
    "D3-2, Plover 157, Heron 174, 0.16 km²",
    "D3-3, Heron 160, Heron 175, 0.04 km²",
    "D3-4, Plover 159, Heron 175, 0.04 km²",
  ]
}

test "with no pair, the panel says that there are no tasks" {
  set_time_limit(2m)
  tab = open_tab("/")
  tab.type("Days before", "1")
  tab.type("Days after", "1")
  expect tab.is_visible("There are no tasks, since no ground can be compared.")
  expect task_rows(tab).is_empty() and task_totals(tab) == ""
  expect not tab.is_visible("Download the tasks")
}

test "the whole map's tasks agree with the model, with many scenes, of which some can't be traced" {
  set_time_limit(5m)
  var asked = Mission { ..mission.example(11), corners: mission.whole_map, square_size: :four_km }
  asked.filters.must_allow_tracing = false
  asked.picks = List.filled_by(12, n => 78 - n)
  known = Model(asked)
  expect known.tasks()
    .any(it => not known.can_trace([it.before, it.after]) and it.name.ends_with("-4"))
  expect_tasks(open_tab("/#{link.write(asked)}"), known)
}

test "pointing at a task lights just its ground, on a map that's in sight" {
  set_time_limit(2m)
  tab = open_tab("/")
  tab.resize(1280, 720)
  tab.click("Add 2")
  known = Model(model.after_adding(["Plover 159", "Heron 176"]))
  expect tab.count(css(".lit")) == 0
  for i, task in known.tasks()[..8] {
    tab.hover(css("#tasks tbody tr:nth-child({i + 1})"))
    expect cells_drawn(tab, ".lit") == task.cells
    expect 0.0 <= tab.bounding_box(css(".lit")).y < 700.0
  }

  tab.hover(css("#tasks h2"))
  expect tab.count(css(".lit")) == 0
  tab.press_in("Open G2-1", "tab")
  expect cells_drawn(tab, ".lit") == known.tasks()[1].cells
}

fn hectares(rows: [List<Text>]) -> Int { rows.sum(row => row[5].to_int() else panic("no number")) }

test "the download has every task in order, each with a whole address that opens it" {
  set_time_limit(2m)
  tab = open_tab("/?from=mail")

  // The task that happens to be open makes no difference to the links.
  tab.click("Open H2-1")
  rows = downloaded_tasks(tab, "tasks-2026-09-14.csv")
  expect rows.size == 15 and hectares(rows) == 3068
  expect rows[0].join(",")
    .starts_with("G2-1,Plover 157,2026-07-19,Heron 174,2026-09-16,76,yes,http")
  tab.click("Open G2-1")
  tab.click("Copy link")
  expect tab.copied() == rows[0][7]
  query = rows[0][7].cut('?').1 else panic("the link has lost part of the address")
  expect task_bar(open_tab("/?{query}", browser: "volunteer")).starts_with("G2-1, 0.76 km², ")

  go_to(tab, "The whole map")
  tab.type("Square size", "1 km")
  all = downloaded_tasks(tab, "tasks-2026-09-14.csv")
  expect (all.size, all[0][0], all[250][0], hectares(all)) == (251, "D1-1", "P16-1", 18856)
}

test "on a small phone, the buttons for a long list's pages stay on one line" {
  set_time_limit(2m)
  asked = Mission { ..model.opening(), corners: mission.whole_map, square_size: :one_km }
  tab = open_tab("/#{link.write(asked, task: "L10-1")}")
  tab.resize(320, 740)
  previous = tab.bounding_box(css("#tasks [aria-label='Previous page']"))
  expect tab.bounding_box(css("#tasks [aria-label='Next page']")).y == previous.y
  expect not tab.is_disabled(css("#tasks [aria-label='Previous page']"))
  expect not tab.overflows_horizontally(css("#tasks"))
}
