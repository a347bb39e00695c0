import test_tabs { BrowserTab, css, open_tab, wait }
import ../link
import ../mission { Mission }
import ../model { Model }
import ../pages { expect_pairs, headline, task_totals }
import ../rules/grid { Point }

with test_tabs

// As in "Plover 157, Heron 174, Villages 100%, 85%".
fn pair_rows(tab: BrowserTab) -> List<Text> {
  List.filled_by(tab.count(css(".pair")), i => {
    tab.texts(css(".pairs li:nth-child({i + 1}) :is(b, .village-share)")).join(", ")
  })
}

fn shares(tab: BrowserTab) -> List<Text> { tab.texts(css(".village-share")) }

fn names_in_use(tab: BrowserTab) -> List<Text> { tab.texts(css(".in-use .scene-line b")) }

fn go_to(tab: BrowserTab, place: Str) {
  tab.click("Places")
  tab.click(place)
}

fn rectangle(west: Int, north: Int, east: Int, south: Int) -> Mission {
  corners = [(west, north), (east, north), (east, south), (west, south)]
  Mission { ..model.opening(), corners: corners.map(((x, y)) => Point { x, y }) }
}

test "each pair says how much of the villages it shows" {
  set_time_limit(2m)
  tab = open_tab("/")
  expect Model(model.opening()).village_cells.size == 37
  expect shares(tab) == ["Villages 100%", "Villages 100%", "Villages 18%", "Villages 86%"]
  go_to(tab, "Around Aloda")
  expect pair_rows(tab)[0] == "Plover 157, Heron 176, Villages 0%, 52%"
  expect shares(tab)[3] == "Villages 100%"
  go_to(tab, "The whole map")
  known = Model(Mission { ..model.opening(), corners: mission.whole_map })
  expect known.village_cells.size == 195
  expect_pairs(tab, known)
}

test "with no village, no pair gives a share, and the switch moves none" {
  set_time_limit(2m)
  tab = open_tab("/#{link.write(rectangle(100, 600, 300, 750))}")
  if each(false, true) { tab.click("Villages first") }
  expect shares(tab).is_empty() and tab.is_visible("Show more of the 15 pairs")
  expect pair_rows(tab)[0] == "Heron 172, Plover 178, 93%"
  expect_pairs(tab, Model(rectangle(100, 600, 300, 750)))
}

// Fenbeck's center is at (695, 327), and its radius is 34.
test "a village that the outline cuts through counts while its center is in, for the part that's in" {
  set_time_limit(2m)
  (east, cells) = each((690, 0), (700, 22), (730, 37))
  asked = Mission { ..rectangle(600, 250, east, 400), villages_first: each(false, true) }
  known = Model(asked)
  expect known.village_cells.size == cells
  expect_pairs(open_tab("/#{link.write(asked)}"), known)
}

test "the switch is off at first, and brings up the pairs that show the village" {
  set_time_limit(2m)
  tab = open_tab("/")
  expect not tab.is_checked("Villages first")
  leaders = pair_rows(tab)[..2]
  tab.click("Villages first")
  expect pair_rows(tab)
    == leaders
      + ["Plover 157, Heron 177, Villages 100%, 61%", "Tern 163, Heron 174, Villages 100%, 46%"]
  expect headline(tab).starts_with("85%") and tab.is_visible("Show more of the 77 pairs")
}

test "the new first pair takes over, and one Undo brings the old one back" {
  set_time_limit(2m)
  tab = open_tab("/")
  go_to(tab, "Around Aloda")
  expect names_in_use(tab) == ["Plover 157", "Heron 176"] and headline(tab).starts_with("52%")
  expect task_totals(tab).starts_with("17 tasks ")
  tab.click("Villages first")
  expect pair_rows(tab)[..3] == [
    "Plover 157, Heron 177, Villages 100%, 44%",
    "Plover 157, Plover 178, Villages 100%, 42%",
    "Heron 171, Plover 178, Villages 97%, 49%",
  ]
  expect headline(tab).starts_with("44%") and task_totals(tab).starts_with("14 tasks ")
  expect tab.texts(css(".steps li:first-child b")) == ["Heron 176", "+8.28 km²"]
  tab.click("Undo")
  expect not tab.is_checked("Villages first") and headline(tab).starts_with("52%")
  tab.click("Redo")
  expect tab.is_checked("Villages first") and headline(tab).starts_with("44%")
}

test "a chosen pair stays in use, wherever the switch moves it" {
  set_time_limit(2m)
  tab = open_tab("/")
  go_to(tab, "Around Aloda")
  tab.click(css(".pairs li:nth-child(2) button"))
  for place in ["3", "2"] {
    tab.click("Villages first")
    expect tab.texts(css(".pair[aria-pressed=true] .place")) == [place]
    expect names_in_use(tab) == ["Heron 171", "Plover 178"] and headline(tab).starts_with("49%")
  }
}

test "the switch survives a new outline, a new landscape and a reload" {
  set_time_limit(2m)
  tab = open_tab("/")
  tab.click("Villages first")
  go_to(tab, "The whole map")
  expect pair_rows(tab)[..2]
    == ["Plover 157, Heron 177, Villages 67%, 28%", "Plover 159, Plover 178, Villages 66%, 49%"]
  tab.click("New landscape")
  expect tab.is_checked("Villages first")
  wait(1s)
  tab.reload()
  expect tab.is_checked("Villages first")
  expect_pairs(tab, Model(link.read(tab.address().cut('#').1 else "") else panic("that's no link")))
}
