import test_tabs { css, open_tab }
import ../pages { cells_drawn, headline }
import ../strokes { is_inside, strokes_drawn }

with test_tabs

test "the cell that Heron 169 loses to a cloud on the edge is wholly inside the solid line" {
  set_time_limit(2m)
  tab = open_tab("/")
  expect headline(tab) == "85%, 30.68 km² of 35.84 km²"
  (line, dimming) = (strokes_drawn(tab, "path.outline"), strokes_drawn(tab, "path.outside"))
  for x in [850.1, 855.1, 859.9] {
    for y in [250.1, 255.1, 259.9] {
      expect is_inside(line, x, y) and not is_inside(dimming, x, y)
      expect not is_inside(line, x, y - 10.0) and is_inside(dimming, x, y - 10.0)
      expect not is_inside(line, x + 10.0, y) and is_inside(dimming, x + 10.0, y)
    }
  }

  tab.click("Heron 169")
  expect cells_drawn(tab, ".holes path").has(25 * 120 + 85)
}
