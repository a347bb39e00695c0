import test_tabs { BrowserTab, css, open_tab }
import ../link
import ../mission
import ../testing/comparisons { expect_figures_follow_outline }
import ../testing/drawings { corners_shown, is_near }
import ../testing/model
import ../testing/steps { click_map, go_to, triangle }

with test_tabs

test "a rectangle of 4 by 3 km is drawn, closed on its first corner, and ranked afresh" {
  set_time_limit(2m)
  tab = open_tab("/")
  tab.click(css(".pairs li:nth-child(3) button"))
  tab.click("Draw outline")
  click_map(tab, [(300.0, 300.0), (500.0, 300.0), (500.0, 450.0), (300.0, 450.0), (304.0, 303.0)])
  expect tab.has_text(css(".summary small"), "of 12.00 km²")
  expect_figures_follow_outline(tab)
}

test "a double click, Enter and the button each finish an outline" {
  set_time_limit(2m)
  tab = open_tab("/")
  tab.click("Draw outline")
  click_map(tab, triangle)
  tab.point_at(css("svg.draft"), 250.0, 550.0)
  tab.double_click(css("svg.draft"))
  expect corners_shown(tab).size == 4 and tab.is_disabled("Zoom out")
  tab.click("Draw outline")
  click_map(tab, triangle + [(50.0, 700.0)])
  tab.press("backspace")
  tab.press("enter")
  expect corners_shown(tab).size == 3
  tab.click("Draw outline")
  click_map(tab, triangle + [(50.0, 700.0), (60.0, 500.0)])
  tab.click("Take back")
  tab.click("Finish")
  expect corners_shown(tab).size == 4 and is_near(corners_shown(tab)[3], 50, 700)
}

test "an outline with no ground is refused, and giving up keeps the old one" {
  set_time_limit(2m)
  tab = open_tab("/")
  tab.click("Draw outline")
  click_map(tab, [(200.0, 300.0), (300.0, 300.0)])
  expect tab.is_disabled("Finish")
  click_map(tab, [(400.0, 300.0)])
  tab.press("enter")
  expect tab.is_visible("That outline holds no ground yet. Add another corner.")
  tab.press("escape")
  expect corners_shown(tab) == model.opening().corners
  tab.click("Draw outline")
  expect tab.count(css(".draft circle")) == 0
  tab.press_in("Stop drawing", "enter")
  expect tab.is_visible("Draw outline")
}

test "an outline can be tapped out with a finger, and squashed flat without harm" {
  set_time_limit(2m)
  tab = open_tab("/")
  tab.click("Draw outline")
  for (x, y) in triangle[..] + [triangle[0]] {
    tab.finger_down(css("svg.draft"), x, y)
    tab.finger_up()
  }

  expect corners_shown(tab).size == 3
  tab.hover("Corner 3")
  tab.pointer_down()
  tab.point_at(css("svg.handles"), 400.0, 300.0)
  tab.pointer_up()
  expect tab.is_visible("The outline holds no ground. Draw a larger one.")
  expect tab.texts(css(".summary small")) == ["0.00 km² of 0.00 km²"]
}

test "the Undo button takes back a corner while drawing, as its shortcut does" {
  set_time_limit(2m)
  tab = open_tab("/")
  tab.type("Days after", "45")
  tab.click("Draw outline")
  click_map(tab, triangle)
  tab.click("Undo")
  expect tab.count(css(".draft circle")) == 2 and tab.value("Days after") == "45"
  tab.press("ctrl+z")
  tab.click("Undo")
  expect tab.count(css(".draft circle")) == 0 and tab.is_disabled("Undo")
  tab.click("Stop drawing")
  tab.click("Undo")
  expect tab.value("Days after") == "30"
}

test "an outline can be finished after a look at a scene" {
  set_time_limit(2m)
  tab = open_tab("/")
  tab.click("Draw outline")
  click_map(tab, triangle)
  tab.click("See why")
  expect tab.count(css(".inspection")) == 1
  tab.press("escape")
  tab.click("Keep drawing")
  click_map(tab, [(50.0, 700.0)])
  tab.click("Finish")
  expect corners_shown(tab).size == 4 and is_near(corners_shown(tab)[0], 200, 300)
  expect tab.is_visible("Draw outline")
}

test "choosing a pair or a suggestion doesn't interrupt a drawing" {
  set_time_limit(2m)
  tab = open_tab("/")
  tab.click("Draw outline")
  click_map(tab, triangle)
  tab.click(each("Add 2", css(".pairs li:nth-child(3) button")))
  expect tab.is_visible("Stop drawing") and tab.count(css(".draft circle")) == 3
}

// These are read off the page, so a button that's added later is among them.
fn enabled_buttons(tab: BrowserTab) -> List<Text> {
  labels = tab.screen().split('[').list()[1..].map(rest => Text(rest.cut(']').0))
  labels.filter(label => not label.ends_with(", disabled")).map(label => {
    // A pair's name is followed by its text.
    (name, text) = label.cut_text("km²: ")
    if text is none { label.replace(", on", "") } else { "{name}km²" }
  })
}

// The scenes and the tasks each have buttons for their pages, with the same labels.
fn turn_both_lists(tab: BrowserTab, label: Str) {
  buttons = [css(".catalog [aria-label='{label}']"), css("#tasks [aria-label='{label}']")]
  for button in buttons {
    if not tab.is_disabled(button) { tab.click(button) }
  }
}

fn expect_draft(tab: BrowserTab, line: Text?) {
  if tab.is_visible("Keep drawing") { tab.click("Keep drawing") }
  expect tab.attribute(css(".draft .line"), "d") == line
}

test "only the controls that are meant to can take corners from an unfinished outline" {
  set_time_limit(5m)
  tab = open_tab("/")
  tab.click("Draw outline")
  click_map(tab, triangle)
  tab.hover("Finish")
  line = tab.attribute(css(".draft .line"), "d")
  meant_to = ["Stop drawing", "Take back", "Undo", "Finish"]
  var pressed = 0

  // Going up the page leaves "New landscape", which renames most of the others, until late.
  for label in enabled_buttons(tab).reversed() {
    if meant_to.has(label) or not enabled_buttons(tab).has(label) { continue }
    if tab.count(label) == 1 { tab.click(label) } else { turn_both_lists(tab, label) }
    if label == "Places" { tab.press("escape") }
    if label == "How it works" { tab.click("Close") }
    tab.hover(css("h1"))
    expect_draft(tab, line)
    pressed += 1
  }

  expect pressed > 50
  go_to(tab, "The whole map")
  expect_draft(tab, line)
  tab.visit("/#{link.write(mission.example(11))}")
  expect_draft(tab, line)
}

test "a double click on the first corner closes the outline, and keeps that corner" {
  set_time_limit(2m)
  tab = open_tab("/")
  tab.click("Draw outline")
  click_map(tab, triangle + [(100.0, 600.0)])
  tab.point_at(css("svg.draft"), 200.0, 300.0)
  tab.double_click(css("svg.draft"))
  expect corners_shown(tab).size == 4
}
