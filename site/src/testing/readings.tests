// Reads the page's text, and the files that it downloads.
import test_tabs { BrowserTab, css, wait }
import ./model { Model }

// As in "85%, 30.68 km² of 35.84 km²".
pub fn headline(tab: BrowserTab) -> Text { tab.texts(css(".summary b, .summary small")).join(", ") }

pub fn names_in_use(tab: BrowserTab) -> List<Text> { tab.texts(css(".in-use .scene-line b")) }

// As in "300 60 30 tracing", for the sharpness, the days before and after, and the switch.
pub fn filters_shown(tab: BrowserTab) -> Text {
  limits = ["Sharpness", "Days before", "Days after"].map(label => tab.value(label)).join(" ")
  if tab.is_checked("Tracing allowed") { "{limits} tracing" } else { limits }
}

// Each tip's words, followed by its gain.
pub fn tips(tab: BrowserTab) -> List<Text> { tab.texts(css(".leftovers li > *")) }

pub fn ids_named(tab: BrowserTab, known: Model, selector: Str) -> List<Int> {
  tab.texts(css("{selector} .scene-line b")).map(name => known.id_of(name))
}

// What's above the map, as in "H4-2, 0.36 km², before: Plover 157 Jul 19, 2026, after: …".
pub fn task_bar(tab: BrowserTab) -> Text {
  tab.texts(css(".task-bar :is(.name, .ground > *, .scene-line)")).join(", ")
}

// Every page of the list of tasks, in rows such as "H4-2 Look only, Plover 157, Heron 179, 0.36
// km²".
pub fn task_rows(tab: BrowserTab) -> List<Text> {
  (previous, next) =
    (css("#tasks [aria-label='Previous page']"), css("#tasks [aria-label='Next page']"))
  while tab.count(previous) > 0 and not tab.is_disabled(previous) { tab.click(previous) }
  var cells = tab.texts(css("#tasks td"))
  while tab.count(next) > 0 and not tab.is_disabled(next) {
    tab.click(next)
    cells += tab.texts(css("#tasks td"))
  }

  cells.chunks(4).map(row => row.join(", "))
}

pub fn task_totals(tab: BrowserTab) -> Text { tab.texts(css("#tasks .totals span")).join(" ") }

// The cells of each row under the header.
pub fn downloaded_tasks(tab: BrowserTab, name: Str) -> List<List<Text>> {
  lines = download(tab, "Download the tasks", name)
  expect lines[0] == "task,before,before_taken,after,after_taken,hectares,can_trace,link"
  lines[1..].map(line => line.split(',').list().map(cell => Text(cell)))
}

// Presses the button, and gives the lines of the one file that's saved.
pub fn download(tab: BrowserTab, button: Str, name: Str) -> List<Text> {
  // Chromium drops a download if there have been ten in the last second.
  wait(1s)
  earlier = tab.downloads().size
  tab.click(button)
  [file] = tab.downloads()[earlier..] else panic("there should be one new file")
  expect file.name == name
  file.text().lines().map(line => Text(line))
}
