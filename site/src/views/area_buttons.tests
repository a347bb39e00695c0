import test_tabs { BrowserTab, css, open_tab, wait }
import ../testing/comparisons { expect_figures_follow_outline }
import ../testing/drawings { corners_shown }
import ../testing/steps { click_map, go_to }
import ../testing/windows { open_window, scroll_to }

with test_tabs

test "a place can be chosen from the menu, even in the middle of drawing" {
  set_time_limit(2m)
  tab = open_tab("/")
  tab.click("Draw outline")
  go_to(tab, "Around Osika")
  expect corners_shown(tab)[0].x == 0
  expect_figures_follow_outline(tab)
  go_to(tab, "The whole map")
  expect tab.has_text(css(".summary small"), "of 384.00 km²")
}

test "a zoomed map goes back to show a place that's out of sight" {
  set_time_limit(2m)
  tab = open_tab("/")
  tab.click("Zoom in")
  tab.click("Zoom in")
  wait(1s)
  go_to(tab, "Around Osika")
  expect tab.is_disabled("Zoom out")
}

const square = [(200.0, 200.0), (400.0, 200.0), (400.0, 400.0), (200.0, 400.0)]

test "a double click on “Keep drawing” brings the drawing back, with its corners" {
  set_time_limit(2m)
  tab = open_tab("/")
  tab.click("Draw outline")
  click_map(tab, square)
  tab.click("See why")
  tab.double_click("Keep drawing")
  expect tab.count(css(".draft circle")) == 4 and tab.is_visible("Stop drawing")
  wait(1s)
  tab.click("Stop drawing")
  expect tab.count(css(".draft")) == 0 and tab.is_visible("Draw outline")
  wait(1s)
  tab.double_click("Draw outline")
  expect tab.is_visible("Stop drawing") and tab.count(css(".draft circle")) == 0
}

// A hand that moves between two clicks, or some phones, make the browser count them as separate.
type DoublePress = counted | clicks(gap: Duration) | taps(gap: Duration)

const double_presses: List<DoublePress> = [
  :counted,
  :clicks(0ms),
  :clicks(100ms),
  :clicks(250ms),
  :taps(100ms),
]

fn press_twice(tab: BrowserTab, label: Str, press: DoublePress) {
  button = css(".area-buttons > button:first-of-type")
  expect tab.texts(button) == [label]
  match press {
    :counted => tab.double_click(button)
    :clicks(gap) => for _ in 0..2 {
      tab.click(button)
      wait(gap)
    }
    :taps(gap) => for _ in 0..2 {
      tab.tap(button)
      wait(gap)
    }
  }

  wait(1s)
}

test "whichever label the drawing's button has, a double press does what one press does" {
  set_time_limit(5m)
  tab = open_tab("/")
  for press in double_presses {
    press_twice(tab, "Draw outline", press)
    expect tab.is_focused(css("#map")) and tab.count(css(".draft circle")) == 0
    click_map(tab, square)
    tab.click("See why")
    wait(1s)
    press_twice(tab, "Keep drawing", press)

    // If the button had the focus, Enter would give up where it should finish.
    expect tab.is_focused(css("#map")) and tab.count(css(".draft circle")) == 4
    press_twice(tab, "Stop drawing", press)
    expect tab.count(css(".draft")) == 0 and tab.is_visible("Draw outline")
  }
}

test "in a short window, where its first half scrolls the map under it, a double click adds no corner" {
  set_time_limit(2m)
  tab = open_window(1366, 650)
  tab.click("Draw outline")
  click_map(tab, square)
  tab.click("See why")
  scroll_to(tab, 0.0)
  tab.double_click("Keep drawing")
  tab.press("enter")
  expect corners_shown(tab).size == 4
}
