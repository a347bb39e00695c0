// Steps that take several presses, and the controls that they press.
import test_tabs { BrowserTab, css }

// Turns the list's pages until it comes to the task.
pub fn open_task(tab: BrowserTab, name: Str) {
  while tab.count("Open {name}") == 0 { tab.click(css("#tasks [aria-label='Next page']")) }
  tab.click("Open {name}")
}
