// Compares each of the page's panels with the model.
import test_tabs { BrowserTab, css }
import ../link
import ../mission { Mission }
import ./drawings { cells_drawn, corners_shown }
import ./model { Model }
import ./readings { download, downloaded_tasks, task_rows, task_totals }

// Reads back every figure of the first four pairs.
pub fn expect_pairs(tab: BrowserTab, known: Model) {
  pairs = known.pairs()
  best = pairs[..min(4, pairs.size)]
  expect tab.texts(css(".pairs header small"))
    == ["{known.before.size} before × {known.after.size} after"]
  expect tab.texts(css(".pair .scene-line")) == best.flat_map(ids => ids.map(id => known.line(id)))
  expect tab.texts(css(".score b")) == best.map(ids => known.percent(known.comparable(ids)))
  expect tab.texts(css(".score small")) == best.map(ids => model.square_km(known.comparable(ids)))
  expect tab.texts(css(".village-share")) == best.filter_map(ids => known.village_share(ids))
}

// Reads back the headline, the legend, and the cells that are hatched on the map.
pub fn expect_coverage(tab: BrowserTab, known: Model, ids: [Int]) {
  cells = known.comparable(ids)
  expect tab.texts(css(".summary b")) == [known.percent(cells)]
  expect tab.texts(css(".summary small"))
    == ["{model.square_km(cells)} of {model.square_km(known.cells.size)}"]
  (before, after, both) = (
    known.cells_seen(ids, false, true),
    known.cells_seen(ids, true, false),
    known.cells_seen(ids, false, false),
  )
  expect tab.texts(css(".legend li")) == [
    "Clear in both {model.square_km(cells)}",
    "Hidden before {model.square_km(before.size)}",
    "Hidden after {model.square_km(after.size)}",
    "Hidden in both {model.square_km(both.size)}",
  ]
  expect cells_drawn(tab, ".holes.lacks_before path") == before
  expect cells_drawn(tab, ".holes.lacks_after path") == after
  expect cells_drawn(tab, ".holes.lacks_both path") == both
}

// Reads back the list of scenes in use, and its download. Those from before come first.
pub fn expect_in_use(tab: BrowserTab, known: Model, ids: [Int]) {
  expect tab.texts(css(".in-use .scene-line")) == ids.map(id => known.line(id))
  expect tab.texts(css(".in-use li > small")) == ids.map(id => known.permission(id))
  expect tab.texts(css(".in-use li:has(.warning) b"))
    == ids.filter(id => known.permission(id) == "No tracing").map(id => known.name(id))
  expect tab.is_visible("Download the list") == not ids.is_empty()
  if ids.is_empty() { return }
  expect download(tab, "Download the list", "scenes-{known.asked.event}.csv")[1..]
    == ids.map(id => {
      listing = known.scenes[id].listing
      [
        listing.name,
        known.side(id),
        "{listing.taken}",
        "{listing.pixel_cm}",
        known.permission(id),
        "{known.shown_by(id) * 4}",
      ].join(",")
    })
}

// Reads back the list of tasks, its totals, its download, and how many each scene in use is in.
pub fn expect_tasks(tab: BrowserTab, known: Model) {
  tasks = known.tasks()
  expect task_rows(tab) == tasks.map(it => {
    mark = if known.can_trace([it.before, it.after]) { "" } else { " Look only" }
    "{it.name}{mark}, {known.name(it.before)}, {known.name(it.after)}, {model.square_km(it.cells.size)}"
  })

  expect tab.texts(css(".in-use .needed")) == known.in_use().map(id => {
    count = tasks.count(it => [it.before, it.after].has(id))
    if count == 0 { "In no task" } else if count == 1 { "In 1 task" } else { "In {count} tasks" }
  })

  expect tab.is_visible("There are no tasks, since no ground can be compared.") == tasks.is_empty()
  expect tab.is_visible("Download the tasks") == not tasks.is_empty()
  if tasks.is_empty() { return }
  squares = Set.of(tasks.map(it => it.square)).size
  held = known.comparable(known.in_use())
  look_only =
    tasks.filter(it => not known.can_trace([it.before, it.after])).sum(it => it.cells.size)
  var totals = "{tasks.size.with_noun("task", "tasks")} in {squares.with_noun("square", "squares")}, with {model.square_km(held)} of ground."
  if look_only > 0 { totals += " {model.square_km(look_only)} is look only." }
  if held < known.cells.size {
    totals += " {model.square_km(known.cells.size - held)} of your area is in no task."
  }

  expect task_totals(tab) == totals
  rows = downloaded_tasks(tab, "tasks-{known.asked.event}.csv")
  expect rows.map(row => row[..7].join(",")) == tasks.map(it => {
    scenes = [it.before, it.after].map(id => "{known.name(id)},{known.scenes[id].listing.taken}")
    can_trace = if known.can_trace([it.before, it.after]) { "yes" } else { "no" }
    "{it.name},{scenes.join(",")},{it.cells.size * 4},{can_trace}"
  })

  for row in rows {
    fragment = row[7].cut('#').1 else panic("that's no link")
    opened = link.read(fragment) else panic("the link is damaged")
    expect link.task_in(fragment) == row[0]
    expect Mission { ..opened, picks: opened.picks.sorted() }
      == Mission { ..known.asked, picks: known.asked.picks.sorted() }
  }
}

// The example's other choices are taken to be as they were.
pub fn expect_figures_follow_outline(tab: BrowserTab) {
  known = Model(Mission { ..model.opening(), corners: corners_shown(tab) })
  expect_pairs(tab, known)
  expect_coverage(tab, known, known.pairs()[0])
}
