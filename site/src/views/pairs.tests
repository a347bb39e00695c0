import test_tabs { BrowserTab, css, open_tab }
import ../link
import ../mission { Mission }
import ../model { Model }
import ../pages { expect_pairs }
import ../rules/grid { Point }

with test_tabs

// As in "Plover 157, Heron 174, Villages 100%, 85%".
fn pair_rows(tab: BrowserTab) -> List<Text> {
  List.filled_by(tab.count(css(".pair")), i => {
    tab.texts(css(".pairs li:nth-child({i + 1}) :is(b, .village-share)")).join(", ")
  })
}

fn shares(tab: BrowserTab) -> List<Text> { tab.texts(css(".village-share")) }

fn go_to(tab: BrowserTab, place: Str) {
  tab.click("Places")
  tab.click(place)
}

fn rectangle(west: Int, north: Int, east: Int, south: Int) -> Mission {
  corners = [(west, north), (east, north), (east, south), (west, south)]
  Mission { ..model.opening(), corners: corners.map(((x, y)) => Point { x, y }) }
}

test "each pair says how much of the villages it shows" {
  set_time_limit(2m)
  tab = open_tab("/")
  expect Model(model.opening()).village_cells.size == 37
  expect shares(tab) == ["Villages 100%", "Villages 100%", "Villages 18%", "Villages 86%"]
  go_to(tab, "Around Aloda")
  expect pair_rows(tab)[0] == "Plover 157, Heron 176, Villages 0%, 52%"
  expect shares(tab)[3] == "Villages 100%"
  go_to(tab, "The whole map")
  known = Model(Mission { ..model.opening(), corners: mission.whole_map })
  expect known.village_cells.size == 195
  expect_pairs(tab, known)
}

test "with no village, no pair gives a share" {
  set_time_limit(2m)
  tab = open_tab("/#{link.write(rectangle(100, 600, 300, 750))}")
  expect shares(tab).is_empty() and tab.is_visible("Show more of the 15 pairs")
  expect pair_rows(tab)[0] == "Heron 172, Plover 178, 93%"
}

// Fenbeck's center is at (695, 327), and its radius is 34.
test "a village that the outline cuts through counts while its center is in, for the part that's in" {
  set_time_limit(2m)
  (east, cells) = each((690, 0), (700, 22), (730, 37))
  asked = rectangle(600, 250, east, 400)
  known = Model(asked)
  expect known.village_cells.size == cells
  expect_pairs(open_tab("/#{link.write(asked)}"), known)
}
