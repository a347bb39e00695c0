// The scenes in use as a spreadsheet, to hand to whoever sets up the mapping.
import csv
import ./entries { Entry }
import ./rules/grid

pub fn as_csv(used: [Entry]) -> Text {
  var sheet = csv.Writer.for_programs(',')
  sheet.write_row(["scene", "side", "taken", "pixel_cm", "permission", "clear_hectares_in_area"])
  for entry in used {
    sheet.write_row([
      entry.listing.name,
      if entry.days < 0 { "before" } else { "after" },
      "{entry.listing.taken}",
      "{entry.listing.pixel_cm}",
      entry.listing.permission.label,
      "{entry.cells * grid.hectares_per_cell}",
    ])
  }

  sheet.take_text()
}
