// Steps and checks that the page tests share.
import test_tabs { BrowserTab, css, wait }
import ./mission { Mission }
import ./model { Model }

// Reads back every figure of the first four pairs.
pub fn expect_ranking(tab: BrowserTab, asked: Mission) { expect_pairs(tab, Model(asked)) }

pub fn expect_pairs(tab: BrowserTab, known: Model) {
  pairs = known.pairs()
  best = pairs[..min(4, pairs.size)]
  expect tab.texts(css(".pairs header small"))
    == ["{known.before.size} before × {known.after.size} after"]
  expect tab.texts(css(".pair .scene-line")) == best.flat_map(ids => ids.map(id => known.line(id)))
  expect tab.texts(css(".score b")) == best.map(ids => known.percent(known.comparable(ids)))
  expect tab.texts(css(".score small")) == best.map(ids => model.square_km(known.comparable(ids)))
}

// As in "85%, 30.68 km² of 35.84 km²".
pub fn headline(tab: BrowserTab) -> Text { tab.texts(css(".summary b, .summary small")).join(", ") }

// Reads back the headline, the legend, and the cells that are hatched on the map.
pub fn expect_coverage(tab: BrowserTab, known: Model, ids: [Int]) {
  cells = known.comparable(ids)
  expect tab.texts(css(".summary b")) == [known.percent(cells)]
  expect tab.texts(css(".summary small"))
    == ["{model.square_km(cells)} of {model.square_km(known.cells.size)}"]
  (before, after, both) = (
    known.cells_seen(ids, false, true),
    known.cells_seen(ids, true, false),
    known.cells_seen(ids, false, false),
  )
  expect tab.texts(css(".legend li")) == [
    "Clear in both {model.square_km(cells)}",
    "Hidden before {model.square_km(before.size)}",
    "Hidden after {model.square_km(after.size)}",
    "Hidden in both {model.square_km(both.size)}",
  ]
  expect cells_drawn(tab, ".holes.lacks_before path") == before
  expect cells_drawn(tab, ".holes.lacks_after path") == after
  expect cells_drawn(tab, ".holes.lacks_both path") == both
}

// Reads back the list of scenes in use, and its download. Those from before come first.
pub fn expect_in_use(tab: BrowserTab, known: Model, ids: [Int]) {
  expect tab.texts(css(".in-use .scene-line")) == ids.map(id => known.line(id))
  expect tab.texts(css(".in-use li > small")) == ids.map(id => known.permission(id))
  expect tab.texts(css(".in-use li:has(.warning) b"))
    == ids.filter(id => known.permission(id) == "No tracing").map(id => known.name(id))
  expect tab.is_visible("Download the list") == not ids.is_empty()
  if ids.is_empty() { return }

  // Chromium drops a download if there have been ten in the last second.
  wait(1s)
  earlier = tab.downloads().size
  tab.click("Download the list")
  [file] = tab.downloads()[earlier..] else panic("there should be one new file")
  expect file.name == "scenes-{known.asked.event}.csv"
  expect file.text().lines()[1..].map(line => Text(line)) == ids.map(id => {
    listing = known.scenes[id].listing
    [
      listing.name,
      known.side(id),
      "{listing.taken}",
      "{listing.pixel_cm}",
      known.permission(id),
      "{known.shown_by(id) * 4}",
    ].join(",")
  })
}

pub fn ids_named(tab: BrowserTab, known: Model, selector: Str) -> List<Int> {
  tab.texts(css("{selector} .scene-line b")).map(name => known.id_of(name))
}

// Reads a path of rectangles such as "M10 0h20v10h-20z" back into cells.
pub fn cells_drawn(tab: BrowserTab, selector: Str) -> List<Int> {
  path = tab.attribute(css(selector), "d") else panic("the path has no shape")
  var cells = List<Int>()
  for block in path.replace("h", " ").replace("v", " ").split('M') {
    [x, y, length, ..] = block.split(' ').list().filter_map(word => word.to_int()) else continue
    for i in 0..length / 10 { cells.push(y / 10 * 120 + x / 10 + i) }
  }

  cells
}
