import test_tabs { BrowserTab, css, open_tab }
import ../model { Model }
import ../pages { cells_drawn, expect_coverage }

with test_tabs

fn column(tab: BrowserTab, number: Int) -> List<Text> {
  tab.texts(css("tbody td:nth-child({number})"))
}

test "usable scenes are ranked by the ground in the area, beside what they're listed as" {
  set_time_limit(2m)
  tab = open_tab("/")
  known = Model(model.opening())
  ids = (known.before + known.after).sorted_by(id => -known.shown_by(id))[..10]
  expect column(tab, 1) == ids.map(id => known.name(id))
  expect tab.bounding_box(css("tbody tr:first-child .share i i")).width.is_near(0.94 * 110.0, 1.0)
  expect column(tab, 4) == ids.map(id => "{known.listed_percent(id)}%")
  expect column(tab, 5) == ids.map(id => known.percent(known.shown_by(id)))
  expect tab.texts(css("tbody tr", showing: "Heron 174"))
    == ["Heron 174 Sep 16, 2026 2 days after 50 cm 84% 90% Free for relief In use"]
}

test "a scene that's filtered out says why, and can be seen but not used" {
  set_time_limit(2m)
  tab = open_tab("/")
  expect not column(tab, 7).has("Too old")
  tab.click("Include scenes that are filtered out")
  tab.click("Taken")
  expect column(tab, 7) == List.filled(10, "Too old")
  tab.click(css("tbody tr:first-child button"))
  expect tab.texts(css(".inspection .badge")) == ["Too old"]
    and not tab.is_visible("Use this scene")
}

test "a misleading listing is pointed out, and its cloud is shown" {
  set_time_limit(2m)
  tab = open_tab("/")
  known = Model(model.opening())
  id = known.id_of(tab.texts(css(".misleading b"))[0])
  expect known.listed_percent(id) == 90 and known.percent(known.shown_by(id)) == "24%"
  expect tab.has_text(
    css(".misleading"),
    "is listed as 90% clear, but shows only 24% of your area.",
  )
  tab.click("See why")
  expect tab.texts(css(".inspection > b")) == ["24%"]
  expect cells_drawn(tab, ".holes path") == known.cells.filter(cell => not known.sees([id], cell))
  tab.press("escape")
  expect_coverage(tab, known, known.pairs()[0])
  tab.click("See why")
  tab.click("Use this scene")
  expect_coverage(tab, known, known.pairs()[0] + [id])
  tab.click("See why")
  expect tab.texts(css(".inspection .badge")) == ["In use"]

  // No scene takes in the whole map and still overstates it.
  tab.click("Places")
  tab.click("The whole map")
  expect tab.count(css(".misleading")) == 0 and tab.count(css(".inspection")) == 0
}
