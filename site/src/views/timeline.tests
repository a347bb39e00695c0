import test_tabs { BrowserTab, css, open_tab, role, wait }
import ../testing/model { Model }
import ../testing/steps { dot_of }
import ../testing/windows { middle_of, open_window, point_in_window, scroll_to_timeline }

with test_tabs

test "each scene's dot is at its day, as high as its clear share, and opens the scene" {
  set_time_limit(2m)
  tab = open_tab("/")
  known = Model(model.opening())
  expect tab.count(css(".stem.before")) == known.before.size
  expect tab.count(css(".stem.after")) == known.after.size
  expect tab.count(css(".dot.used")) == 2

  // The chart runs from 70 days before to 40 after, so 17 days after is 87 of its 110.
  chart = tab.bounding_box(css(".chart"))
  label = "Plover 178, 17 days after: 24% clear"
  dot = tab.bounding_box(label)
  expect (dot.x + dot.width / 2.0).is_near(chart.x + chart.width * 87.0 / 110.0, 1.5)
  expect (dot.y + dot.height / 2.0).is_near(chart.y + chart.height * 0.76, 1.5)
  tab.click(label)
  expect tab.has_text(css(".inspection"), "of your area is clear in Plover 178")
  tab.type("Days after", "16")
  expect tab.is_visible("{label} (Too late)")
}

fn expect_opened(tab: BrowserTab, name: Str, share: Str) {
  expect tab.has_text(css(".inspection"), "of your area is clear in {name},")
  expect tab.texts(css(".inspection > b")) == [share]
}

test "on a phone, a tap on the middle of a dot opens its own scene" {
  set_time_limit(2m)
  tab = open_window(390, 800)
  for (name, share) in [("Heron 176", "77%"), ("Heron 177", "65%"), ("Tern 163", "46%")] {
    tab.finger_down(dot_of(name), 6.0, 6.0)
    tab.finger_up()
    expect_opened(tab, name, share)
    tab.click("Back")
  }
}

test "in a crowded timeline, the middle of a dot shows its own tip, and opens its scene" {
  set_time_limit(2m)
  tab = open_window(1440, 900)
  tab.type("Days before", "180")
  tab.type("Days after", "180")
  scroll_to_timeline(tab)
  (x, y) = middle_of(tab, dot_of("Heron 176"))
  point_in_window(tab, x, y)
  wait(1s)
  expect tab.texts(role(:tooltip)) == ["Heron 176, 9 days after: 77% clear"]
  tab.pointer_down()
  tab.pointer_up()
  expect_opened(tab, "Heron 176", "77%")
}

// A dot as it's drawn, with its ring if it has one.
data Disc { label: Text, x: F64, y: F64, radius: F64 }

fn Disc.distance_beyond(self, x: F64, y: F64) -> F64 {
  ((x - @x) * (x - @x) + (y - @y) * (y - @y)).sqrt() - @radius
}

// Later ones are drawn on top.
fn discs(tab: BrowserTab) -> List<Disc> {
  boxes = tab.bounding_boxes(css(".dot"))
  List.filled_by(boxes.size, i => {
    dot = ".stem:nth-child({i + 1} of .stem) .dot"
    Disc {
      label: tab.name_of(css(dot)),
      x: boxes[i].x + boxes[i].width / 2.0,
      y: boxes[i].y + boxes[i].height / 2.0,
      radius: if tab.count(css("{dot}.used")) == 1 { 9.5 } else { 6.0 },
    }
  })
}

const directions: List<(F64, F64)> = [(-1.0, 0.0), (1.0, 0.0), (0.0, -1.0), (0.0, 1.0)]

test "each part of a dot that shows belongs to that dot, however they crowd" {
  set_time_limit(10m)
  (width, days) = each((390, "60"), (1440, "180"))
  tab = open_window(width, 900)
  tab.type("Days before", days)
  tab.type("Days after", days)
  scroll_to_timeline(tab)
  drawn = discs(tab)
  var tried = 0
  for i, disc in drawn {
    // A dot grows under the pointer, and might then cover the next.
    tab.hover(css("#timeline-title"))
    reach = disc.radius - 2.0
    for (across, down) in directions + [(0.0, 0.0)] {
      (x, y) = ((disc.x + across * reach).round(), (disc.y + down * reach).round())
      if drawn[i + 1..].any(above => above.distance_beyond(x, y) < 1.5) { continue }
      point_in_window(tab, x, y)
      expect tab.name_of(css(".dot:hover")) == disc.label
      tried += 1
    }
  }

  expect tried > 3 * drawn.size
}

test "a near miss of a dot that stands alone opens it, from any side" {
  set_time_limit(2m)
  tab = open_window(1440, 900)
  for (across, down) in directions {
    scroll_to_timeline(tab)
    box = tab.bounding_box(dot_of("Plover 178"))
    point_in_window(tab, box.x + 6.0 + across * 9.5, box.y + 6.0 + down * 9.5)
    tab.pointer_down()
    tab.pointer_up()
    expect_opened(tab, "Plover 178", "24%")
    tab.click("Back")
  }
}

test "one dot's tip doesn't keep the pointer from a dot that it lies over" {
  set_time_limit(2m)
  tab = open_window(1440, 900)
  scroll_to_timeline(tab)
  tab.hover(dot_of("Heron 176"))
  wait(1s)
  under = tab.bounding_box(dot_of("Heron 175"))
  expect tab.bounding_box(role(:tooltip)).overlaps(under)
  point_in_window(tab, under.x + 6.0, under.y + 6.0)
  wait(1s)
  expect tab.texts(role(:tooltip)) == ["Heron 175, 5 days after: 53% clear"]
}
