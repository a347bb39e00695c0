// How figures are written.
import ../entries { Entry }
import ../rules/grid

// This rounds down, so that "100%" always means that there are no holes.
pub fn percent(part: Int, whole: Int) -> Text {
  claim if 0 < part <= whole { (result == "100%") == (part == whole) }
  claim if 0 < whole <= part * 100 { result == "{part * 100 / whole}%" }

  if part == 0 { return "0%" }
  hundredths = part * 100 / whole
  if hundredths == 0 { "<1%" } else { "{hundredths}%" }
}

expect [percent(0, 0), percent(1, 9600), percent(2, 3), percent(9599, 9600), percent(7, 7)]
  == ["0%", "<1%", "66%", "99%", "100%"]

pub fn square_km(cells: Int) -> Text {
  hectares = cells * grid.hectares_per_cell
  "{hectares / 100}.{(hectares % 100).zero_pad(2)} km²"
}

expect [square_km(0), square_km(1), square_km(26)] == ["0.00 km²", "0.04 km²", "1.04 km²"]

pub fn pixel(cm: Int) -> Text {
  if cm < 100 { "{cm} cm" } else { "{F64(cm) / 100.0} m".replace(".0 ", " ") }
}

expect [pixel(30), pixel(150), pixel(1000)] == ["30 cm", "1.5 m", "10 m"]

pub fn timing(days: Int) -> Text {
  if days == 0 { return "on the day" }
  "{days.abs().with_noun("day", "days")} {if days < 0 { "before" } else { "after" }}"
}

expect [timing(-1), timing(0), timing(12)] == ["1 day before", "on the day", "12 days after"]

// The class that gives a scene its color.
pub fn tone(entry: Entry) -> Literal {
  if entry.is_usable() { entry.side.name } else { "excluded" }
}
