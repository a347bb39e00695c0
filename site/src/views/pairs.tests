import test_tabs { BrowserTab, css, open_blank_tab, open_tab, wait }
import ../link
import ../mission { Mission }
import ../rules/sketches { outline }
import ../testing/comparisons { expect_pairs }
import ../testing/model { Model }
import ../testing/readings {
  downloaded_tasks, headline, ids_named, names_in_use, task_bar, task_totals,
}
import ../testing/steps { go_to }
import ../world/landscape

with test_tabs

// As in "Plover 157, Heron 174, Villages 100%, 85%".
fn pair_rows(tab: BrowserTab) -> List<Text> {
  List.filled_by(tab.count(css(".pair")), i => {
    tab.texts(css(".pairs li:nth-child({i + 1}) :is(b, .village-share)")).join(", ")
  })
}

fn shares(tab: BrowserTab) -> List<Text> { tab.texts(css(".village-share")) }

fn rectangle(west: Int, north: Int, east: Int, south: Int) -> Mission {
  corners = outline([(west, north), (east, north), (east, south), (west, south)])
  Mission { ..model.opening(), corners }
}

test "each pair says how much of the villages it shows" {
  set_time_limit(2m)
  tab = open_tab("/")
  expect Model(model.opening()).village_cells.size == 37
  expect shares(tab) == ["Villages 100%", "Villages 100%", "Villages 18%", "Villages 86%"]
  go_to(tab, "Around Aloda")
  expect pair_rows(tab)[0] == "Plover 157, Heron 176, Villages 0%, 52%"
  expect shares(tab)[3] == "Villages 100%"
  go_to(tab, "The whole map")
  known = Model(Mission { ..model.opening(), corners: mission.whole_map })
  expect known.village_cells.size == 195
  expect_pairs(tab, known)
}

test "with no village, no pair gives a share, and the switch moves none" {
  set_time_limit(2m)
  tab = open_tab("/#{link.write(rectangle(100, 600, 300, 750))}")
  if each(false, true) { tab.click("Villages first") }
  expect shares(tab).is_empty() and tab.is_visible("Show more of the 15 pairs")
  expect pair_rows(tab)[0] == "Heron 172, Plover 178, 93%"
  expect_pairs(tab, Model(rectangle(100, 600, 300, 750)))
}

// Fenbeck's center is at (695, 327), and its radius is 34.
test "a village that the outline cuts through counts while its center is in, for the part that's in" {
  set_time_limit(2m)
  (east, cells) = each((690, 0), (700, 22), (730, 37))
  asked = Mission { ..rectangle(600, 250, east, 400), villages_first: each(false, true) }
  known = Model(asked)
  expect known.village_cells.size == cells
  expect_pairs(open_tab("/#{link.write(asked)}"), known)
}

test "a pair that misses only the part of Fenbeck outside the outline shows all of the villages" {
  set_time_limit(2m)
  tab = open_tab("/#{link.write(rectangle(590, 120, 790, 330))}")
  tab.click("Villages first")
  expect pair_rows(tab)[..2]
    == ["Heron 171, Heron 174, Villages 100%, 92%", "Heron 172, Heron 174, Villages 100%, 91%"]
}

test "the switch is off at first, and brings up the pairs that show the village" {
  set_time_limit(2m)
  tab = open_tab("/")
  expect not tab.is_checked("Villages first")
  leaders = pair_rows(tab)[..2]
  tab.click("Villages first")
  expect pair_rows(tab)
    == leaders
      + ["Plover 157, Heron 177, Villages 100%, 61%", "Tern 163, Heron 174, Villages 100%, 46%"]
  expect headline(tab).starts_with("85%") and tab.is_visible("Show more of the 77 pairs")
}

test "the new first pair takes over, and one Undo brings the old one back" {
  set_time_limit(2m)
  tab = open_tab("/")
  go_to(tab, "Around Aloda")
  expect names_in_use(tab) == ["Plover 157", "Heron 176"] and headline(tab).starts_with("52%")
  expect task_totals(tab).starts_with("17 tasks ")
  tab.click("Villages first")
  expect pair_rows(tab)[..3] == [
    "Plover 157, Heron 177, Villages 100%, 44%",
    "Plover 157, Plover 178, Villages 100%, 42%",
    "Heron 171, Plover 178, Villages 97%, 49%",
  ]
  expect headline(tab).starts_with("44%") and task_totals(tab).starts_with("14 tasks ")
  expect tab.texts(css(".steps li:first-child b")) == ["Heron 176", "+8.28 km²"]
  tab.click("Undo")
  expect not tab.is_checked("Villages first") and headline(tab).starts_with("52%")
  tab.click("Redo")
  expect tab.is_checked("Villages first") and headline(tab).starts_with("44%")
}

test "a chosen pair stays in use, wherever the switch moves it" {
  set_time_limit(2m)
  tab = open_tab("/")
  go_to(tab, "Around Aloda")
  tab.click(css(".pairs li:nth-child(2) button"))
  for place in ["3", "2"] {
    tab.click("Villages first")
    expect tab.texts(css(".pair[aria-pressed=true] .place")) == [place]
    expect names_in_use(tab) == ["Heron 171", "Plover 178"] and headline(tab).starts_with("49%")
  }
}

test "the switch survives a new outline, a new landscape and a reload" {
  set_time_limit(2m)
  tab = open_tab("/")
  tab.click("Villages first")
  go_to(tab, "The whole map")
  expect pair_rows(tab)[..2]
    == ["Plover 157, Heron 177, Villages 67%, 28%", "Plover 159, Plover 178, Villages 66%, 49%"]
  tab.click("New landscape")
  expect tab.is_checked("Villages first")
  wait(1s)
  tab.reload()
  expect tab.is_checked("Villages first")
  expect_pairs(tab, Model(link.read(tab.address().cut('#').1 else "") else panic("that's no link")))
}

fn open_aloda_with(chosen: [Str]) -> BrowserTab {
  known = Model(model.opening())
  corners = mission.outline_round(landscape.villages_of(mission.first_seed)[4])
  asked = Mission { ..known.asked, corners, picks: chosen.map(name => known.id_of(name)) }
  open_tab("/#{link.write(asked)}")
}

test "the first pair takes over while no chosen scene passes, and the choices come back" {
  set_time_limit(2m)
  tab = open_aloda_with(["Tern 156", "Heron 179"])
  expect names_in_use(tab) == ["Plover 157", "Heron 176"]
  tab.click("Villages first")
  expect names_in_use(tab) == ["Plover 157", "Heron 177"]
  tab.click("Tracing allowed")
  expect names_in_use(tab) == ["Tern 156", "Heron 179"]
}

test "the switch changes neither a stand-in nor the table of scenes" {
  set_time_limit(2m)
  tab = open_aloda_with(["Plover 157"])
  rows = tab.texts(css(".catalog tbody tr"))
  tab.click("Villages first")
  expect pair_rows(tab)[0].starts_with("Plover 157, Heron 177, ")
  expect names_in_use(tab) == ["Plover 157", "Heron 176"]
  expect not rows.is_empty() and tab.texts(css(".catalog tbody tr")) == rows
}

fn every_pair(tab: BrowserTab) -> List<Text> {
  more = "Show more of the 77 pairs"
  while tab.is_visible(more) { tab.click(more) }
  tab.texts(css(".pair :is(.scenes, .score)")).chunks(2).map(parts => parts.join(" "))
}

test "with the switch on or off, the same pairs are listed, with the same figures" {
  set_time_limit(2m)
  tab = open_tab("/")
  usual = every_pair(tab)
  tab.click("Villages first")
  expect usual.size == 77 and every_pair(tab) != usual
  expect every_pair(tab).sorted() == usual.sorted()
  known = Model(Mission { ..model.opening(), villages_first: true })
  expect ids_named(tab, known, ".pair") == known.pairs().flat_map(ids => ids)
}

test "a task's link opens it on the same scenes, with the switch on" {
  set_time_limit(2m)
  tab = open_tab("/")
  tab.click("Villages first")
  go_to(tab, "Around Dundale")
  rows = downloaded_tasks(tab, "tasks-2026-09-14.csv")
  expect rows.map(row => "{row[1]}, {row[3]}") == List.filled(9, Text("Plover 157, Heron 177"))
  fragment = rows[0][7].cut('#').1 else panic("that's no link")
  other = open_tab("/#{fragment}", browser: "volunteer")
  expect other.is_checked("Villages first") and task_bar(other).starts_with("{rows[0][0]}, ")
  expect other.texts(css(".task-bar .scene-line b")) == ["Plover 157", "Heron 177"]
}

// The page wrote this for "Around Aloda" before it had the switch.
const older_link = "/#eyJzZWVkIjozOCwiY29ybmVycyI6W3sieCI6NjgzLCJ5Ijo0NTd9LHsieCI6ODE4LCJ5IjozNjJ9LHsieCI6MTAxOCwieSI6MzgyfSx7IngiOjExMDMsInkiOjUyMn0seyJ4Ijo5ODMsInkiOjY1N30seyJ4Ijo3NDgsInkiOjYzMn1dLCJldmVudCI6IjIwMjYtMDktMTQiLCJmaWx0ZXJzIjp7Im1heF9waXhlbF9jbSI6MzAwLCJtYXhfZGF5c19iZWZvcmUiOjYwLCJtYXhfZGF5c19hZnRlciI6MzAsIm11c3RfYWxsb3dfdHJhY2luZyI6dHJ1ZX0sInBpY2tzIjpbXSwic3F1YXJlX3NpemUiOiJ0d29fa20ifQ"

test "an older link turns the switch off, and has the scenes that it had" {
  set_time_limit(2m)
  tab = open_tab("/")
  tab.click("Villages first")
  tab.visit(older_link)
  expect not tab.is_checked("Villages first")
  expect names_in_use(tab) == ["Plover 157", "Heron 176"] and headline(tab).starts_with("52%")
}

test "the switch works by the keys, and keeps the focus" {
  set_time_limit(2m)
  tab = open_tab(older_link)
  tab.press_in(css(".pairs li:first-child button"), "shift+tab")
  tab.press("space")
  expect tab.is_focused("Villages first") and headline(tab).starts_with("44%")
  tab.press("ctrl+z")
  expect not tab.is_checked("Villages first") and headline(tab).starts_with("52%")
}

test "the switch works on a phone, where the shares fit" {
  set_time_limit(2m)
  tab = open_blank_tab()
  tab.add_touch_screen()
  tab.resize(360, 740)
  tab.visit(older_link)
  tab.tap("Villages first")
  expect shares(tab)[0] == "Villages 100%" and headline(tab).starts_with("44%")
  expect tab.bounding_box(css(".villages-first")).height >= 24.0
  expect not tab.overflows_horizontally(css("html"))
}
