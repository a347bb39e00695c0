import test_tabs { BrowserTab, css, open_tab }
import ../link
import ../mission { Mission }
import ../rules/scene { Filters }
import ../testing/comparisons { expect_coverage }
import ../testing/drawings { cells_drawn }
import ../testing/model { Model }
import ../testing/readings { filters_shown, headline, ids_named, names_in_use, tips }

with test_tabs

test "each suggestion gains what it says, where it says, until no hole is left" {
  set_time_limit(2m)
  tab = open_tab("/")
  known = Model(model.opening())
  var ids = known.pairs()[0]
  promised = tab.texts(css(".gain"))
  expect promised.size == 4
  for promise in promised {
    larger = ids + ids_named(tab, known, ".steps li:first-child")
    had = known.cells_seen(ids, true, true)
    gained = known.cells_seen(larger, true, true).filter(cell => not had.has(cell))
    expect promise == "+{model.square_km(gained.size)} to {known.percent(known.comparable(larger))}"
    tab.hover(css(".steps li:first-child .gain"))
    expect cells_drawn(tab, ".gains") == gained
    tab.click(css(".steps li:first-child button"))
    ids = larger
    expect_coverage(tab, known, ids)
  }

  expect known.comparable(ids) == known.comparable(known.before + known.after)
  expect ids_named(tab, known, ".in-use").sorted() == ids.sorted()
  expect tab.is_visible("No holes. Every cell is clear before and after.")
}

test "a later step brings the earlier ones, and removing a scene opens its holes again" {
  set_time_limit(2m)
  tab = open_tab("/")
  known = Model(model.opening())
  best = known.pairs()[0]
  expect tab.is_disabled("Remove {known.name(best[0])}")
    and tab.is_disabled("Remove {known.name(best[1])}")
  added = ids_named(tab, known, ".steps li:nth-child(-n+2)")
  tab.click("Add 2")
  expect_coverage(tab, known, best + added)
  tab.click("Remove {known.name(best[1])}")
  expect_coverage(tab, known, [best[0]] + added)
}

test "a scene that a filter shuts out stops counting, and comes back with the filter" {
  set_time_limit(2m)
  tab = open_tab("/")
  var asked = model.opening()
  known = Model(asked)
  tab.click("Add 4")
  ids = ids_named(tab, known, ".in-use")
  tab.type("Days before", "56")
  asked.filters.max_days_before = 56
  expect ids_named(tab, known, ".in-use") == ids[1..]
  expect_coverage(tab, Model(asked), ids)
  tab.type("Days before", "60")
  expect_coverage(tab, known, ids)
}

test "a scene that's shut out stays chosen while others are added and removed" {
  set_time_limit(2m)
  tab = open_tab("/")
  tab.click("Add 2")
  tab.type("Days before", "56")
  expect names_in_use(tab) == ["Plover 159", "Heron 174", "Heron 176"]
  tab.click("Heron 172")
  tab.click("Use this scene")
  tab.click("Remove Heron 176")
  suggested = tab.texts(css(".steps li:first-child .scene-line b"))
  tab.click(css(".steps li:first-child button"))
  tab.type("Days before", "60")
  expect names_in_use(tab).sorted()
    == (suggested + ["Plover 157", "Plover 159", "Heron 172", "Heron 174"]).sorted()
}

test "holes that can't be filled are measured, with the filter that would help" {
  set_time_limit(2m)
  tab = open_tab("/")
  var asked = model.opening()
  tab.type("Days after", "3")
  asked.filters.max_days_after = 3
  strict = Model(asked)
  asked.filters.max_days_after = 180
  loose = Model(asked)
  most = strict.comparable(strict.before + strict.after)
  expect tab.is_visible(
    "No usable scenes can fill the last {model.square_km(strict.cells.size - most)}."
  )
  expect tab.texts(css(".leftovers small"))
    == ["+{model.square_km(loose.comparable(loose.before + loose.after) - most)}"]
  tab.click("Look 180 days after")
  expect tab.value("Days after") == "180" and tab.count(css(".leftovers")) == 0
}

test "each tip says which filter it loosens and what that gains, and changes no other" {
  set_time_limit(2m)
  var asked = model.opening()
  asked.corners = mission.whole_map
  strict = Model(asked)
  most = strict.comparable(strict.before + strict.after)
  tab = open_tab("/#{link.write(asked)}")
  filters = asked.filters
  for i, (words, looser) in [
    ("Allow coarser scenes", Filters { ..filters, max_pixel_cm: 1000 }),
    ("Look 180 days before", Filters { ..filters, max_days_before: 180 }),
    ("Look 180 days after", Filters { ..filters, max_days_after: 180 }),
    ("Allow scenes that can't be traced", Filters { ..filters, must_allow_tracing: false }),
  ] {
    loose = Model(Mission { ..asked, filters: looser })
    expect tab.texts(css(".leftovers small"))[i]
      == "+{model.square_km(loose.comparable(loose.before + loose.after) - most)}"
    tab.click(words)
    expect tab.value("Sharpness") == "{looser.max_pixel_cm}"
    expect tab.value("Days before") == "{looser.max_days_before}"
    expect tab.value("Days after") == "{looser.max_days_after}"
    expect tab.is_checked("Tracing allowed") == looser.must_allow_tracing
    tab.click("Undo")
  }
}

test "with one day on each side, one tip loosens both limits, and is one step to undo" {
  set_time_limit(2m)
  tab = open_tab("/")
  tab.type("Days before", "1")
  tab.type("Days after", "1")
  expect tips(tab) == ["Look 180 days before and look 180 days after", "+35.84 km²"]
  tab.click("Look 180 days before and look 180 days after")
  expect filters_shown(tab) == "300 180 180 tracing"
  expect headline(tab) == "100%, 35.84 km² of 35.84 km²"
  tab.click("Undo")
  expect filters_shown(tab) == "300 1 1 tracing"
}

test "a tip leaves tracing alone if it can, and names three filters only if no two would help" {
  set_time_limit(2m)
  tab = open_tab("/")
  tab.type("Sharpness", "30 cm or sharper")
  tab.type("Days before", "1")
  tab.type("Days after", "1")
  tab.type("Date of the disaster", "2026-02-24")
  expect tips(tab) == ["Look 180 days before and look 180 days after", "+0.36 km²"]
  tab.type("Date of the disaster", "2026-01-01")
  three = "Allow coarser scenes, look 180 days before and look 180 days after"
  expect tips(tab) == [three, "+35.84 km²"]
  tab.click(three)
  expect filters_shown(tab) == "1000 180 180 tracing"
  tab.click("Undo")
  expect filters_shown(tab) == "30 1 1 tracing"
    and tab.value("Date of the disaster") == "2026-01-01"
}

test "of two sets of filters that gain the same, the tip leaves sharpness alone" {
  set_time_limit(2m)
  tab = open_tab("/")
  tab.type("Date of the disaster", "2026-03-30")
  tab.type("Days before", "7")
  tab.type("Days after", "3")
  expect tips(tab) == ["Look 180 days before and look 180 days after", "+35.84 km²"]
}

test "a tip's words name just the filters that it loosens" {
  set = Loosening {
    any_sharpness: each(false, true),
    older: each(false, true),
    later: each(false, true),
    without_tracing: each(false, true),
  }

  if set == Loosening {} { return }
  said = wording(set).lower_ascii()
  expect ["coarser", "before", "after", "traced"].map(word => said.contains(word))
    == [set.any_sharpness, set.older, set.later, set.without_tracing]
}

test "a long tip and its gain fit their panel, even on a phone" {
  set_time_limit(2m)
  tab = open_tab("/")
  tab.type("Sharpness", "30 cm or sharper")
  tab.type("Days before", "1")
  tab.type("Days after", "1")
  tab.type("Date of the disaster", "2026-01-01")
  for width in [1280, 360] {
    tab.resize(width, 740)
    (panel, gain) = (tab.bounding_box(css("#holes")), tab.bounding_box(css(".leftovers small")))
    expect gain.x + gain.width < panel.x + panel.width
    expect not tab.overflows_horizontally(css(".leftovers button"))
  }
}

test "a double click on any suggestion takes just what one click takes, in one step" {
  set_time_limit(2m)
  tab = open_tab("/")
  for label in ["Add", "Add 2", "Add 3", "Add 4"] {
    tab.click(label)
    by_one_click = tab.texts(css(".in-use .scene-line"))
    tab.click("Undo")
    tab.double_click(label)
    expect tab.texts(css(".in-use .scene-line")) == by_one_click
    tab.click("Undo")
    expect tab.is_disabled("Undo")
  }
}
