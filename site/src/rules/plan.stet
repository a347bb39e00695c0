// Which scenes are in use, given the ones that were chosen by hand.
import ./ranking { Pair }
import ./survey { Survey, View }

// Picks that the filters leave out are set aside. If a side then has none, the best pair takes
// over.
pub fn resolve(survey: Survey, picks: [Int], best: Pair?) -> List<Int> {
  require if best is some(top) {
    lists(survey.before, top.before.id) and lists(survey.after, top.after.id)
  }

  spec picks_stand = has_both_sides(survey, picks)
  claim every id in result { is_usable(survey, id) }
  claim if picks_stand {
    every id: Int { result.has(id) == (picks.has(id) and is_usable(survey, id)) }
  } else if best is some(top) {
    result == [top.before.id, top.after.id]
  } else {
    result.is_empty()
  }

  claim result.is_empty() or has_both_sides(survey, result)

  // Adding or removing a scene builds on those in use, so a usable pick that's left out is lost.
  claim result.is_empty() or every id in picks { result.has(id) or not is_usable(survey, id) }

  before = picks.filter(id => lists(survey.before, id))
  after = picks.filter(id => lists(survey.after, id))
  if not before.is_empty() and not after.is_empty() { return before + after }
  pair = best else return []
  [pair.before.id, pair.after.id]
}

// The picks once scenes have been added to those in use, or removed from them, to leave `wanted`.
pub fn revise(survey: Survey, picks: [Int], wanted: [Int]) -> List<Int> {
  // Nobody can see a pick that's shut out, so nobody can have meant to drop it.
  claim every id in picks { is_usable(survey, id) or result.has(id) }
  claim every id: Int {
    result.has(id) == (wanted.has(id) or (picks.has(id) and not is_usable(survey, id)))
  }

  wanted + picks.filter(id => not lists(survey.before, id) and not lists(survey.after, id))
}

pub fn lists(views: [View], id: Int) -> Bool { views.any(view => view.listing.id == id) }

pub spec fn is_usable(survey: Survey, id: Int) -> Bool {
  (any view in survey.before { view.listing.id == id })
    or any view in survey.after { view.listing.id == id }
}

spec fn has_both_sides(survey: Survey, ids: [Int]) -> Bool {
  (any view in survey.before { ids.has(view.listing.id) })
    and any view in survey.after { ids.has(view.listing.id) }
}
