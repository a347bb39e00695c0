// What several scenes show of the area between them. A *plan* is a list of the scenes' ids.
import ./survey { Survey, View }

pub table Ground | has_before: Bool | has_after: Bool {
  comparable     | true             | true
  lacks_before   | false            | true
  lacks_after    | true             | false
  lacks_both     | false            | false
}

table ground_of(has_before: Bool, has_after: Bool) -> Ground {
  true  | true  => :comparable
  false | true  => :lacks_before
  true  | false => :lacks_after
  false | false => :lacks_both
}

pub spec fn shows(view: View, spot: Int) -> Bool { view.is_clear_at.get(spot) == true }

pub spec fn is_shown(views: [View], spot: Int) -> Bool {
  any view in views { shows(view, spot) }
}

pub spec fn is_seen(views: [View], plan: [Int], spot: Int) -> Bool {
  any view in views { plan.has(view.listing.id) and shows(view, spot) }
}

// Ground is comparable if it's clear in one of the plan's scenes from before, and in one from
// after.
pub spec fn is_comparable(survey: Survey, plan: [Int], spot: Int) -> Bool {
  is_seen(survey.before, plan, spot) and is_seen(survey.after, plan, spot)
}

// This counts spots, and not scenes, so ground that many scenes show still counts once.
pub spec fn comparable_cells(survey: Survey, plan: [Int]) -> Int {
  range_list(0, survey.spots).count(spot => is_comparable(survey, plan, spot))
}

// The state of each spot of the area. An id that the survey doesn't have shows nothing.
pub fn cover(survey: Survey, plan: [Int]) -> List<Ground> {
  claim result.size == survey.spots
  claim every spot, ground in result {
    ground.has_before == is_seen(survey.before, plan, spot)
      and ground.has_after == is_seen(survey.after, plan, spot)
  }

  before = seen_by(survey.before, plan, survey.spots)
  after = seen_by(survey.after, plan, survey.spots)
  List.filled_by(survey.spots, spot => ground_of(before[spot], after[spot]))
}

fn seen_by(views: [View], plan: [Int], spots: Size) -> List<Bool> {
  require every view in views { view.is_clear_at.size == spots }
  claim result.size == spots
  claim every spot in 0..spots { result[spot] == is_seen(views, plan, spot) }

  var seen = List.filled(spots, false)
  for view in views {
    if not plan.has(view.listing.id) { continue }
    for spot in 0..spots {
      if view.is_clear_at[spot] { seen[spot] = true }
    }
  }

  seen
}

pub fn count_comparable(survey: Survey, plan: [Int]) -> Int {
  claim result == comparable_cells(survey, plan)
  claim 0 <= result <= survey.spots

  var count = 0
  for ground in cover(survey, plan) {
    if ground == :comparable { count += 1 }
  }

  count
}

// Taking more scenes never loses ground.
pub proof fn more_never_shows_less(survey: Survey, plan: [Int], larger: [Int]) {
  require every id in plan { larger.has(id) }
  claim comparable_cells(survey, plan) <= comparable_cells(survey, larger)
}

// A scene that only overlaps ground that its side already shows adds nothing to the count.
pub proof fn overlap_adds_nothing(survey: Survey, plan: [Int], id: Int) {
  require every spot in 0..survey.spots {
    (is_seen(survey.before, plan, spot) or not is_seen(survey.before, [id], spot))
      and (is_seen(survey.after, plan, spot) or not is_seen(survey.after, [id], spot))
  }

  claim comparable_cells(survey, plan + [id]) == comparable_cells(survey, plan)
}

pub proof fn a_filled_hole_counts(survey: Survey, plan: [Int], larger: [Int]) {
  require every id in plan { larger.has(id) }
  require any spot in 0..survey.spots {
    not is_comparable(survey, plan, spot) and is_comparable(survey, larger, spot)
  }

  claim comparable_cells(survey, plan) < comparable_cells(survey, larger)
}
