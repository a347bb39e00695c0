import test_tabs { css, open_tab, wait }
import time { Date }
import ../mission { Mission }
import ../testing/drawings { cells_drawn, is_zoomed }
import ../testing/model { Model }
import ../testing/steps { dot_of }

with test_tabs

test "opening a scene and going back leave the zoom as it was" {
  set_time_limit(2m)
  tab = open_tab("/")
  tab.click("Zoom in")
  wait(1s)
  zoomed = tab.bounding_box(css(".layers"))
  tab.click("See why")
  wait(1s)
  expect tab.count(css(".inspection")) == 1 and tab.bounding_box(css(".layers")) == zoomed
  if each(false, true) { tab.press("escape") } else { tab.click("Back") }
  wait(1s)
  expect tab.count(css(".inspection")) == 0 and tab.bounding_box(css(".layers")) == zoomed
  expect is_zoomed(tab)
}

test "a scene stays open through Undo, and is judged afresh" {
  set_time_limit(2m)
  tab = open_tab("/")
  tab.type("Days after", "10")
  tab.click(dot_of("Plover 178"))
  expect tab.texts(css(".inspection > b, .inspection .badge")) == ["24%", "Too late"]
  expect not tab.is_visible("Use this scene")
  tab.click("Undo")
  expect tab.has_text(css(".inspection"), "of your area is clear in Plover 178,")
  expect tab.is_visible("Use this scene") and tab.count(css(".inspection .badge")) == 0
}

test "a scene from the day of the disaster can't be used, and is hatched as one from after" {
  set_time_limit(2m)
  tab = open_tab("/")
  tab.type("Date of the disaster", "2026-09-16")
  tab.click(dot_of("Heron 174"))
  expect tab.texts(css(".inspection :is(b, small, .badge)"))
    == ["90%", "Sep 16, 2026 · on the day · 50 cm · Free for relief", "Taken on the day"]
  expect not tab.is_visible("Use this scene") and tab.count(css(".inspection.excluded")) == 1
  known = Model(Mission { ..model.opening(), event: Date { year: 2026, month: 9, day: 16 } })
  hidden = known.cells.filter(cell => not known.sees([known.id_of("Heron 174")], cell))
  expect tab.count(css(".holes")) == 1 and cells_drawn(tab, ".holes.lacks_after path") == hidden

  // With the disaster a day later, it's from before.
  tab.type("Date of the disaster", "2026-09-17")
  expect tab.count(css(".holes")) == 1 and cells_drawn(tab, ".holes.lacks_before path") == hidden
}
