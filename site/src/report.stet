// The scenes in use and the tasks as spreadsheets, to hand to whoever sets up the mapping.
import csv
import ./entries { Entry }
import ./link
import ./mission { Mission }
import ./rules/grid
import ./rules/handout { Task }

pub fn as_csv(used: [Entry]) -> Text {
  var sheet = csv.Writer.for_programs(',')
  sheet.write_row(["scene", "side", "taken", "pixel_cm", "permission", "clear_hectares_in_area"])
  for entry in used {
    sheet.write_row([
      entry.listing.name,
      entry.side.name,
      "{entry.listing.taken}",
      "{entry.listing.pixel_cm}",
      entry.listing.permission.label,
      "{entry.cells * grid.hectares_per_cell}",
    ])
  }

  sheet.take_text()
}

// `page` is the page's whole address, up to its "#".
pub fn tasks_as_csv(tasks: [Task], shared: Mission, page: Str) -> Text {
  var sheet = csv.Writer.for_programs(',')
  sheet.write_row([
    "task", "before", "before_taken", "after", "after_taken", "hectares", "can_trace", "link",
  ])
  for task in tasks {
    sheet.write_row([
      task.name(),
      task.before.name,
      "{task.before.taken}",
      task.after.name,
      "{task.after.taken}",
      "{task.spots.size * grid.hectares_per_cell}",
      if task.can_trace() { "yes" } else { "no" },
      "{page}#{link.write(shared, task: task.name())}",
    ])
  }

  sheet.take_text()
}
