// Hands the comparable ground out as tasks, each in one square and on one pair of scenes.
import ./area { Area }
import ./coverage { cover }
import ./ranking { Pair }
import ./scene { Listing }
import ./squares { Square, SquareSize, square_of }
import ./survey { Survey, View }

pub data Task {
  square: Square,
  // This counts from 1 in each square.
  number: Int,
  before: Listing,
  after: Listing,
  spots: List<Size>,
}

pub fn Task.name(self) -> Text { "{@square.name()}-{@number}" }

pub fn Task.can_trace(self) -> Bool { allow_tracing(@before, @after) }

fn allow_tracing(before: Listing, after: Listing) -> Bool {
  before.permission.allows_tracing and after.permission.allows_tracing
}

// The squares come row by row, from west to east.
pub fn hand_out(survey: Survey, area: Area, plan: [Int], size: SquareSize) -> List<Task> {
  require survey.spots == area.cells.size

  befores = survey.before.filter(view => plan.has(view.listing.id))
  afters = survey.after.filter(view => plan.has(view.listing.id))
  var tasks = List<Task>()
  for place, spots in by_square(survey, area, plan, size) {
    square = Square {
      size,
      row: place / squares.most_columns,
      column: place % squares.most_columns,
    }

    tasks.append(divide(square, spots, befores, afters))
  }

  tasks
}

// The comparable spots of each square. Larger squares leave some of the places empty.
fn by_square(survey: Survey, area: Area, plan: [Int], size: SquareSize) -> List<List<Size>> {
  var groups = List.filled(squares.most_rows * squares.most_columns, List<Size>())
  for spot, ground in cover(survey, plan) {
    if ground == :comparable {
      groups[place_of(square_of(area.cells[spot], size))].push(spot)
    }
  }

  groups
}

fn place_of(square: Square) -> Int { square.row * squares.most_columns + square.column }

fn divide(square: Square, spots: [Size], befores: [View], afters: [View]) -> List<Task> {
  var tasks = List<Task>(), left: List<Size> = copy spots
  while not left.is_empty() {
    (b, a) = best_pair(left, befores, afters) else panic("some pair shows each comparable spot")
    (before, after) = (befores[b], afters[a])
    tasks.push(Task {
      square,
      number: tasks.size + 1,
      before: before.listing,
      after: after.listing,
      spots: left.filter(spot => both_show(before, after, spot)),
    })

    left = left.filter(spot => not both_show(before, after, spot))
  }

  tasks
}

fn both_show(before: View, after: View, spot: Size) -> Bool {
  before.is_clear_at[spot] and after.is_clear_at[spot]
}

// The positions of the two scenes whose turn it is, or none if no pair shows any of the spots.
fn best_pair(left: [Size], befores: [View], afters: [View]) -> (Size, Size)? {
  var best: (Size, Size)? = none, to_beat = (true, 0, 0, 0, 0, 0)
  for b, before in befores {
    for a, after in afters {
      cells = left.count(spot => both_show(before, after, spot))
      if cells == 0 { continue }
      pair = Pair { before: before.listing, after: after.listing, cells }
      turn = (
        not allow_tracing(pair.before, pair.after),
        -cells,
        pair.pixel_cm(),
        pair.days_apart(),
        pair.before.id,
        pair.after.id,
      )

      if best is none or turn < to_beat { (best, to_beat) = (some((b, a)), turn) }
    }
  }

  best
}
