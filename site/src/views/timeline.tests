import test_tabs { BrowserTab, css, open_tab, role, wait }
import ../model { Model }
import ../pages { open_window }

with test_tabs

test "each scene's dot is at its day, as high as its clear share, and opens the scene" {
  set_time_limit(2m)
  tab = open_tab("/")
  known = Model(model.opening())
  expect tab.count(css(".stem.before")) == known.before.size
  expect tab.count(css(".stem.after")) == known.after.size
  expect tab.count(css(".dot.used")) == 2

  // The chart runs from 70 days before to 40 after, so 17 days after is 87 of its 110.
  chart = tab.bounding_box(css(".chart"))
  label = "Plover 178, 17 days after: 24% clear"
  dot = tab.bounding_box(label)
  expect (dot.x + dot.width / 2.0).is_near(chart.x + chart.width * 87.0 / 110.0, 1.5)
  expect (dot.y + dot.height / 2.0).is_near(chart.y + chart.height * 0.76, 1.5)
  tab.click(label)
  expect tab.has_text(css(".inspection"), "of your area is clear in Plover 178")
  tab.type("Days after", "16")
  expect tab.is_visible("{label} (Too late)")
}

fn dot_of(name: Str) -> Text { css(".dot[aria-label^='{name},']") }

fn expect_opened(tab: BrowserTab, name: Str, share: Str) {
  expect tab.has_text(css(".inspection"), "of your area is clear in {name},")
  expect tab.texts(css(".inspection > b")) == [share]
}

test "on a phone, a tap on the middle of a dot opens its own scene" {
  set_time_limit(2m)
  tab = open_window(390, 800)
  for (name, share) in [("Heron 176", "77%"), ("Heron 177", "65%"), ("Tern 163", "46%")] {
    tab.finger_down(dot_of(name), 6.0, 6.0)
    tab.finger_up()
    expect_opened(tab, name, share)
    tab.click("Back")
  }
}

test "in a crowded timeline, the middle of a dot shows its own tip, and opens its scene" {
  set_time_limit(2m)
  tab = open_window(1440, 900)
  tab.type("Days before", "180")
  tab.type("Days after", "180")
  tab.hover(dot_of("Heron 176"))
  wait(1s)
  expect tab.texts(role(:tooltip)) == ["Heron 176, 9 days after: 77% clear"]
  tab.click(dot_of("Heron 176"))
  expect_opened(tab, "Heron 176", "77%")
}
