// Which scenes are in use, given the ones that were chosen by hand.
import time { Date }
import ./coverage { comparable_cells, count_comparable }
import ./ranking { Pair }
import ./scene { Listing }
import ./survey { Survey, View }

// Picks that the filters leave out are set aside. If one side then has none, a scene stands in
// there, and if neither has any, the best pair takes over.
pub fn resolve(survey: Survey, picks: [Int], best: Pair?, event: Date) -> List<Int> {
  require if best is some(top) {
    lists(survey.before, top.before.id) and lists(survey.after, top.after.id)
  }

  claim every id in result { is_usable(survey, id) }
  claim if has_both_sides(survey, picks) {
    every id: Int { result.has(id) == (picks.has(id) and is_usable(survey, id)) }
  } else if has_any(survey.before, picks) {
    has_stand_in(survey, survey.after, picks, event, result)
  } else if has_any(survey.after, picks) {
    has_stand_in(survey, survey.before, picks, event, result)
  } else if best is some(top) {
    result == [top.before.id, top.after.id]
  } else {
    result.is_empty()
  }

  claim result.is_empty() or has_both_sides(survey, result)

  // Adding or removing a scene builds on those in use, so a usable pick that's left out is lost.
  claim result.is_empty() or every id in picks { result.has(id) or not is_usable(survey, id) }

  var before = picks.filter(id => lists(survey.before, id))
  var after = picks.filter(id => lists(survey.after, id))
  if before.is_empty() and after.is_empty() {
    pair = best else return []
    return [pair.before.id, pair.after.id]
  }

  if before.is_empty() {
    before.push(stand_in(survey, survey.before, picks, event) else return [])
  } else if after.is_empty() {
    after.push(stand_in(survey, survey.after, picks, event) else return [])
  }

  before + after
}

// The scene of `side` that compares the most ground together with the picks, even if that's none.
fn stand_in(survey: Survey, side: [View], picks: [Int], event: Date) -> Int? {
  claim if result is some(id) {
    any view in side {
      view.listing.id == id and suits_best(survey, side, picks, event, view)
    }
  } else {
    side.is_empty()
  }

  found = try side.min_by(view => {
    listing = view.listing
    cells = count_comparable(survey, picks + [listing.id])
    (-cells, listing.pixel_cm, listing.days_from(event).abs(), listing.id)
  })

  found.listing.id
}

// The usable picks are in use, with just the scene of `side` that suits them best.
spec fn has_stand_in(survey: Survey, side: [View], picks: [Int], event: Date, used: [Int]) -> Bool {
  if side.is_empty() { return used.is_empty() }
  any view in side {
    suits_best(survey, side, picks, event, view) and every id: Int {
      used.has(id) == (id == view.listing.id or (picks.has(id) and is_usable(survey, id)))
    }
  }
}

spec fn suits_best(survey: Survey, side: [View], picks: [Int], event: Date, view: View) -> Bool {
  every rival in side {
    standing(survey, picks, event, view.listing) <= standing(survey, picks, event, rival.listing)
  }
}

// A tie goes to the sharper scene, then the one nearer the event, then the catalog's order.
spec fn standing(
  survey: Survey,
  picks: [Int],
  event: Date,
  listing: Listing,
) -> (Int, Int, Int, Int) {
  (
    -comparable_cells(survey, picks + [listing.id]),
    listing.pixel_cm,
    time.days_between(event, listing.taken).abs(),
    listing.id,
  )
}

// The picks once scenes have been added to those in use, or removed from them, to leave `wanted`.
pub fn revise(survey: Survey, picks: [Int], wanted: [Int]) -> List<Int> {
  // Nobody can see a pick that's shut out, so nobody can have meant to drop it.
  claim every id in picks { is_usable(survey, id) or result.has(id) }
  claim every id: Int {
    result.has(id) == (wanted.has(id) or (picks.has(id) and not is_usable(survey, id)))
  }

  wanted + picks.filter(id => not lists(survey.before, id) and not lists(survey.after, id))
}

pub fn lists(views: [View], id: Int) -> Bool { views.any(view => view.listing.id == id) }

pub spec fn is_usable(survey: Survey, id: Int) -> Bool {
  (any view in survey.before { view.listing.id == id })
    or any view in survey.after { view.listing.id == id }
}

spec fn has_any(side: [View], ids: [Int]) -> Bool {
  any view in side { ids.has(view.listing.id) }
}

spec fn has_both_sides(survey: Survey, ids: [Int]) -> Bool {
  has_any(survey.before, ids) and has_any(survey.after, ids)
}
