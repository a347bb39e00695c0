import test_tabs { css, open_tab }
import ../model { Model }

with test_tabs

test "each scene's dot is at its day, as high as its clear share, and opens the scene" {
  set_time_limit(2m)
  tab = open_tab("/")
  known = Model(model.opening())
  expect tab.count(css(".stem.before")) == known.before.size
  expect tab.count(css(".stem.after")) == known.after.size
  expect tab.count(css(".dot.used")) == 2

  // The chart runs from 70 days before to 40 after, so 17 days after is 87 of its 110.
  chart = tab.bounding_box(css(".chart"))
  label = "Plover 178, 17 days after: 24% clear"
  dot = tab.bounding_box(label)
  expect (dot.x + dot.width / 2.0).is_near(chart.x + chart.width * 87.0 / 110.0, 1.5)
  expect (dot.y + dot.height / 2.0).is_near(chart.y + chart.height * 0.76, 1.5)
  tab.click(label)
  expect tab.has_text(css(".inspection"), "of your area is clear in Plover 178")
  tab.type("Days after", "16")
  expect tab.is_visible("{label} (Too late)")
}
