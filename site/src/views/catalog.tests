import test_tabs { BrowserTab, css, open_tab }
import time { Date }
import ../link
import ../mission { Mission }
import ../rules/sketches { outline }
import ../testing/comparisons { expect_coverage }
import ../testing/drawings { cells_drawn }
import ../testing/model { Model }
import ../testing/steps { go_to }

with test_tabs

fn column(tab: BrowserTab, number: Int) -> List<Text> {
  tab.texts(css(".catalog tbody td:nth-child({number})"))
}

// Reads every row of every page.
fn all_rows(tab: BrowserTab) -> List<Text> {
  var rows = tab.texts(css(".catalog tbody tr"))
  while not tab.is_disabled(css(".catalog [aria-label='Next page']")) {
    tab.click(css(".catalog [aria-label='Next page']"))
    rows += tab.texts(css(".catalog tbody tr"))
  }

  rows
}

// The order looks at nothing outside the area.
fn ranked(known: Model, ids: [Int]) -> List<Int> { ids.sorted_by(id => (-known.shown_by(id), id)) }

fn rows_for(known: Model, ids: [Int]) -> List<Text> {
  in_use = known.pairs()[0]
  ranked(known, ids).map(id => {
    [
      known.name(id), known.date(id), known.timing(id), known.sharpness(id),
      "{known.listed_percent(id)}%", known.percent(known.shown_by(id)), known.permission(id),
      known.status(id, in_use),
    ].join(" ")
  })
}

// An area of four cells makes many ties. Heron 174 was taken on this day.
fn small_area() -> Mission {
  Mission {
    ..model.opening(),
    corners: outline([(600, 400), (620, 400), (620, 420), (600, 420)]),
    event: Date { year: 2026, month: 9, day: 16 },
  }
}

test "clouds outside the area break no tie, even after sorting by what's listed" {
  set_time_limit(2m)
  tab = open_tab("/#{link.write(small_area())}")
  known = Model(small_area())
  usable = known.before + known.after

  // To break ties by the listing, either way round, would change the order here.
  for sign in [1, -1] {
    expect ranked(known, usable)
      != usable.sorted_by(id => (-known.shown_by(id), sign * known.listed_percent(id), id))
  }

  expect all_rows(tab) == rows_for(known, usable)
  tab.click("Listed as clear")
  tab.click("Clear in your area")
  tab.click("Clear in your area")
  expect all_rows(tab) == rows_for(known, usable)
}

test "the whole catalog is ranked in the same way, and each scene says why it's left out" {
  set_time_limit(2m)
  tab = open_tab("/#{link.write(small_area())}")
  known = Model(small_area())
  tab.click("Include scenes that are filtered out")
  rows = all_rows(tab)
  expect rows == rows_for(known, List.filled_by(104, id => id))
  for ending in [
    "Taken on the day",
    "Too old",
    "Too late",
    "Too coarse",
    "No tracing Can't be traced",
  ] {
    expect rows.any(row => row.ends_with(ending))
  }
}

test "usable scenes are ranked by the ground in the area, beside what they're listed as" {
  set_time_limit(2m)
  tab = open_tab("/")
  known = Model(model.opening())
  ids = (known.before + known.after).sorted_by(id => -known.shown_by(id))[..10]
  expect column(tab, 1) == ids.map(id => known.name(id))
  expect tab.bounding_box(css(".catalog tbody tr:first-child .share i i")).width
    .is_near(0.94 * 110.0, 1.0)
  expect column(tab, 4) == ids.map(id => "{known.listed_percent(id)}%")
  expect column(tab, 5) == ids.map(id => known.percent(known.shown_by(id)))
  expect tab.texts(css(".catalog tbody tr", showing: "Heron 174"))
    == ["Heron 174 Sep 16, 2026 2 days after 50 cm 84% 90% Free for relief In use"]
}

test "a scene that's filtered out says why, and can be seen but not used" {
  set_time_limit(2m)
  tab = open_tab("/")
  expect not column(tab, 7).has("Too old")
  tab.click("Include scenes that are filtered out")
  tab.click("Taken")
  expect column(tab, 7) == List.filled(10, "Too old")
  tab.click(css(".catalog tbody tr:first-child button"))
  expect tab.texts(css(".inspection .badge")) == ["Too old"]
    and not tab.is_visible("Use this scene")
}

test "a misleading listing is pointed out, and its cloud is shown" {
  set_time_limit(2m)
  tab = open_tab("/")
  known = Model(model.opening())
  id = known.id_of(tab.texts(css(".misleading b"))[0])
  expect known.listed_percent(id) == 90 and known.percent(known.shown_by(id)) == "24%"
  expect tab.has_text(
    css(".misleading"),
    "is listed as 90% clear, but shows only 24% of your area.",
  )
  tab.click("See why")
  expect tab.texts(css(".inspection > b")) == ["24%"]
  expect cells_drawn(tab, ".holes path") == known.cells.filter(cell => not known.sees([id], cell))
  tab.press("escape")
  expect_coverage(tab, known, known.pairs()[0])
  tab.click("See why")
  tab.click("Use this scene")
  expect_coverage(tab, known, known.pairs()[0] + [id])
  tab.click("See why")
  expect tab.texts(css(".inspection .badge")) == ["In use"]

  // No scene takes in the whole map and still overstates it.
  go_to(tab, "The whole map")
  expect tab.count(css(".misleading")) == 0 and tab.count(css(".inspection")) == 0
}
