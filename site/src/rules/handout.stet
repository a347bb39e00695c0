// Hands the comparable ground out as tasks, each in one square and on one pair of scenes.
import time
import ./area { Area }
import ./coverage { comparable_cells, cover, is_comparable, is_shown, shows }
import ./ranking { coarser_cm, days_apart }
import ./scene { Listing }
import ./squares { Square, SquareSize, square_of }
import ./survey { Survey, View }

pub data Task {
  square: Square,
  // This counts from 1 in each square.
  number: Int,
  before: Listing,
  after: Listing,
  spots: List<Size>,
}

pub fn Task.name(self) -> Text { "{@square.name()}-{@number}" }

pub fn Task.can_trace(self) -> Bool {
  claim result == (@before.permission != :view_only and @after.permission != :view_only)

  allow_tracing(@before, @after)
}

fn allow_tracing(before: Listing, after: Listing) -> Bool {
  before.permission.allows_tracing and after.permission.allows_tracing
}

// The squares come row by row, from west to east.
pub fn hand_out(survey: Survey, area: Area, plan: [Int], size: SquareSize) -> List<Task> {
  require survey.spots == area.cells.size
  claim terminates
  claim never panics

  // Every comparable cell is in exactly one task, and no other cell is in any.
  claim every spot in 0..survey.spots {
    result.count(task => task.spots.has(spot))
      == if is_comparable(survey, plan, spot) { 1 } else { 0 }
  }

  claim result.sum(task => task.spots.size) == comparable_cells(survey, plan)

  claim every task in result {
    task.square.size == size and every spot in task.spots {
      spot < survey.spots and squares.holds(task.square, area.cells[spot])
    }
  }

  claim every task in result {
    is_sound(task, used(survey.before, plan), used(survey.after, plan))
  }

  claim are_in_order(result)

  befores = survey.before.filter(view => plan.has(view.listing.id))
  afters = survey.after.filter(view => plan.has(view.listing.id))
  var tasks = List<Task>()
  groups = by_square(survey, area, plan, size)
  for place, spots in groups {
    invariant every spot in 0..survey.spots {
      is_done = place_of(square_of(area.cells[spot], size)) < place
      tasks.count(task => task.spots.has(spot))
        == if is_done and is_comparable(survey, plan, spot) { 1 } else { 0 }
    }

    invariant tasks.sum(task => task.spots.size) == groups[..place].sum(group => group.size)
    invariant are_in_order(tasks) and every task in tasks { place_of(task.square) < place }

    square = Square {
      size,
      row: place / squares.most_columns,
      column: place % squares.most_columns,
    }

    tasks.append(divide(square, spots, befores, afters))
  }

  tasks
}

pub spec fn used(views: [View], plan: [Int]) -> [View] {
  views.filter(view => plan.has(view.listing.id))
}

// The task has some ground, which is all clear in both of its scenes. If it's look only, no two of
// the scenes would let any of that ground be traced.
pub spec fn is_sound(task: Task, befores: [View], afters: [View]) -> Bool {
  not task.spots.is_empty()
    and shows_all(befores, task.before, task.spots)
    and shows_all(afters, task.after, task.spots)
    and (task.can_trace()
      or every spot in task.spots { not (lets_trace(befores, spot) and lets_trace(afters, spot)) })
}

spec fn shows_all(views: [View], listing: Listing, spots: [Size]) -> Bool {
  any view in views {
    view.listing == listing and every spot in spots { shows(view, spot) }
  }
}

pub spec fn lets_trace(views: [View], spot: Int) -> Bool {
  any view in views { view.listing.permission != :view_only and shows(view, spot) }
}

// Each task is the first of a later square, or else the next of the same one.
spec fn are_in_order(tasks: [Task]) -> Bool {
  every i, task in tasks {
    if i > 0 and tasks[i - 1].square == task.square {
      task.number == tasks[i - 1].number + 1
    } else {
      task.number == 1
        and (i == 0
          or (tasks[i - 1].square.row, tasks[i - 1].square.column)
            < (task.square.row, task.square.column))
    }
  }
}

// The comparable spots of each square. Larger squares leave some of the places empty.
fn by_square(survey: Survey, area: Area, plan: [Int], size: SquareSize) -> List<List<Size>> {
  require survey.spots == area.cells.size
  claim result.size == squares.most_rows * squares.most_columns
  claim result.sum(spots => spots.size) == comparable_cells(survey, plan)
  claim every place, spots in result {
    every spot: Size {
      spots.has(spot)
        == (spot < survey.spots
          and is_comparable(survey, plan, spot)
          and place_of(square_of(area.cells[spot], size)) == place)
    }
  }

  var groups = List.filled(squares.most_rows * squares.most_columns, List<Size>())
  for spot, ground in cover(survey, plan) {
    if ground == :comparable {
      groups[place_of(square_of(area.cells[spot], size))].push(spot)
    }
  }

  groups
}

fn place_of(square: Square) -> Int { square.row * squares.most_columns + square.column }

fn divide(square: Square, spots: [Size], befores: [View], afters: [View]) -> List<Task> {
  proved require every spot in spots { is_shown(befores, spot) and is_shown(afters, spot) }
  claim terminates
  claim every spot: Size {
    result.count(task => task.spots.has(spot)) == if spots.has(spot) { 1 } else { 0 }
  }

  claim result.sum(task => task.spots.size) == spots.size
  claim every i, task in result {
    task.square == square
      and task.number == i + 1
      and is_sound(task, befores, afters)
      and every spot in task.spots { spots.has(spot) }
  }

  claim every i, task in result {
    takes_its_turn(task, left_after(spots, result[..i]), befores, afters)
  }

  var tasks = List<Task>(), left: List<Size> = copy spots
  while not left.is_empty() {
    decreases left.size
    invariant every spot in left { spots.has(spot) }
    invariant every spot: Size {
      tasks.count(task => task.spots.has(spot))
        == if spots.has(spot) and not left.has(spot) { 1 } else { 0 }
    }

    invariant tasks.sum(task => task.spots.size) + left.size == spots.size
    invariant every i, task in tasks {
      task.square == square
        and task.number == i + 1
        and is_sound(task, befores, afters)
        and every spot in task.spots { spots.has(spot) }
    }

    invariant left == left_after(spots, tasks)
    invariant every i, task in tasks {
      takes_its_turn(task, left_after(spots, tasks[..i]), befores, afters)
    }

    tasks.push(take_next(square, tasks.size + 1, edit left, befores, afters))
  }

  tasks
}

// Makes the square's next task, and takes its ground out of what's left.
fn take_next(
  square: Square,
  number: Int,
  edit left: List<Size>,
  befores: [View],
  afters: [View],
) -> Task {
  proved require left.size > 0 and is_shown(befores, left[0]) and is_shown(afters, left[0])
  claim result.square == square and result.number == number
  claim is_sound(result, befores, afters) and takes_its_turn(result, old left, befores, afters)
  claim every spot in result.spots { (old left).has(spot) }
  claim left == (old left).filter(spot => not result.spots.has(spot))
  claim left.size + result.spots.size == (old left).size

  // A pair that shows even one of the spots is in the running.
  prove every before in befores {
    every after in afters {
      every spot in left {
        if shows(before, spot) and shows(after, spot) { shown_by(before, after, left) > 0 }
      }
    }
  }

  prove every before in befores {
    every after in afters {
      if shows(before, left[0]) and shows(after, left[0]) { shown_by(before, after, left) > 0 }
    }
  }

  (b, a) = best_pair(left, befores, afters) else panic("some pair shows each comparable spot")
  (before, after) = (befores[b], afters[a])
  spots = left.filter(spot => both_show(before, after, spot))
  task = Task { square, number, before: before.listing, after: after.listing, spots }
  prove shows_all(befores, task.before, task.spots) and shows_all(afters, task.after, task.spots)
  prove task.can_trace()
    or every spot in left { not (lets_trace(befores, spot) and lets_trace(afters, spot)) }
  prove is_sound(task, befores, afters)
  prove takes_its_turn(task, left, befores, afters)
  left = left.filter(spot => not both_show(before, after, spot))
  task
}

spec fn left_after(spots: [Size], tasks: [Task]) -> [Size] {
  last = tasks.last() else return spots
  left_after(spots, tasks[..tasks.size - 1]).filter(spot => not last.spots.has(spot))
}

// The task is on the pair that comes first, and has all that this shows of what was left.
spec fn takes_its_turn(task: Task, left: [Size], befores: [View], afters: [View]) -> Bool {
  any before in befores {
    any after in afters {
      (task.before, task.after) == (before.listing, after.listing)
        and task.spots == left.filter(spot => shows(before, spot) and shows(after, spot))
        and comes_first(before, after, left, befores, afters)
    }
  }
}

spec fn comes_first(
  before: View,
  after: View,
  left: [Size],
  befores: [View],
  afters: [View],
) -> Bool {
  every rival_before in befores {
    every rival_after in afters {
      shown_by(rival_before, rival_after, left) == 0
        or standing(before, after, left) <= standing(rival_before, rival_after, left)
    }
  }
}

fn both_show(before: View, after: View, spot: Size) -> Bool {
  before.is_clear_at[spot] and after.is_clear_at[spot]
}

// The positions of the two scenes whose turn it is, or none if no pair shows any of the spots.
fn best_pair(left: [Size], befores: [View], afters: [View]) -> (Size, Size)? {
  claim if result is some((b, a)) {
    b < befores.size
      and a < afters.size
      and shown_by(befores[b], afters[a], left) > 0
      and comes_first(befores[b], afters[a], left, befores, afters)
  } else {
    every before in befores {
      every after in afters { shown_by(before, after, left) == 0 }
    }
  }

  var best: (Size, Size)? = none, to_beat = (true, 0, 0, 0, 0, 0)
  for b, before in befores {
    invariant if best is some((i, j)) { to_beat == standing(befores[i], afters[j], left) }
    invariant every tried in befores[..b] {
      every other in afters {
        shown_by(tried, other, left) == 0
          or (best is not none and to_beat <= standing(tried, other, left))
      }
    }

    for a, after in afters {
      invariant if best is some((i, j)) { to_beat == standing(befores[i], afters[j], left) }
      invariant every tried in befores[..b] {
        every other in afters {
          shown_by(tried, other, left) == 0
            or (best is not none and to_beat <= standing(tried, other, left))
        }
      }

      invariant every other in afters[..a] {
        shown_by(before, other, left) == 0
          or (best is not none and to_beat <= standing(before, other, left))
      }

      cells = left.count(spot => both_show(before, after, spot))
      if cells == 0 { continue }
      turn = (
        not allow_tracing(before.listing, after.listing),
        -cells,
        coarser_cm(before.listing, after.listing),
        days_apart(before.listing, after.listing),
        before.listing.id,
        after.listing.id,
      )

      if best is none or turn < to_beat { (best, to_beat) = (some((b, a)), turn) }
    }
  }

  best
}

spec fn shown_by(before: View, after: View, left: [Size]) -> Int {
  left.count(spot => shows(before, spot) and shows(after, spot))
}

// The pair with the least standing goes first.
spec fn standing(before: View, after: View, left: [Size]) -> (Bool, Int, Int, Int, Int, Int) {
  (
    before.listing.permission == :view_only or after.listing.permission == :view_only,
    -shown_by(before, after, left),
    max(before.listing.pixel_cm, after.listing.pixel_cm),
    time.days_between(before.listing.taken, after.listing.taken),
    before.listing.id,
    after.listing.id,
  )
}
