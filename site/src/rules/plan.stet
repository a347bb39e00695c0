// Which scenes are in use, given the ones that were chosen by hand.
import ./ranking { Pair }
import ./survey { Survey, View }

// Picks that the filters leave out are set aside. If a side then has none, the best pair takes
// over.
pub fn resolve(survey: Survey, picks: [Int], best: Pair?) -> List<Int> {
  before = picks.filter(id => lists(survey.before, id))
  after = picks.filter(id => lists(survey.after, id))
  if not before.is_empty() and not after.is_empty() { return before + after }
  pair = best else return []
  [pair.before.id, pair.after.id]
}

pub fn lists(views: [View], id: Int) -> Bool { views.any(view => view.listing.id == id) }
