// The window's size and scroll, and where things are in it.
import test_tabs { BrowserTab, css, open_blank_tab, wait }

pub fn open_window(width: Int, height: Int) -> BrowserTab {
  tab = open_blank_tab()
  tab.resize(width, height)
  tab.visit("/")
  tab
}

// Scrolls the page until this much of it is above the window, or to its end.
pub fn scroll_to(tab: BrowserTab, top: F64) {
  tab.scroll_by(css("html"), 0.0, top + tab.bounding_box(css("html")).y)
  wait(1s)
}

// In a wide but short window, the timeline only shows at the end of the panels beside it. This
// leaves `room` for it above the table that follows them.
pub fn scroll_to_timeline(tab: BrowserTab, room: F64 = 500.0) {
  scroll_to(tab, tab.bounding_box(css(".catalog")).y - tab.bounding_box(css("html")).y - room)
}

// Moves the pointer to a point of the window, whatever is there.
pub fn point_in_window(tab: BrowserTab, x: F64, y: F64) {
  tab.point_at(css("html"), x, y - tab.bounding_box(css("html")).y)
}

pub fn middle_of(tab: BrowserTab, target: Str) -> (F64, F64) {
  box = tab.bounding_box(target)
  (box.x + box.width / 2.0, box.y + box.height / 2.0)
}

pub fn expect_in_window(tab: BrowserTab, target: Str, window_height: Int) {
  for box in tab.bounding_boxes(target) {
    expect 0.0 <= box.y and box.y + box.height <= F64(window_height)
  }
}
