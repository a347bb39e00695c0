// Which filters to loosen, when there are holes that no usable scene can fill.
import time { Date }
import ./area { Area }
import ./coverage { is_shown }
import ./scene { Filters, Scene }
import ./survey { Survey }

// The filters that a tip loosens, each as far as it goes.
pub data Loosening {
  any_sharpness: Bool = false,
  older: Bool = false,
  later: Bool = false,
  without_tracing: Bool = false,
}

fn Loosening.count(self) -> Int {
  Int(@any_sharpness) + Int(@older) + Int(@later) + Int(@without_tracing)
}

const everything = Loosening {
  any_sharpness: true,
  older: true,
  later: true,
  without_tracing: true,
}

// Every set of filters. The single ones come in the order in which they're offered.
const loosenings: List<Loosening> = List.filled_by(16, bits => Loosening {
  any_sharpness: bits & 1 != 0,
  older: bits & 2 != 0,
  later: bits & 4 != 0,
  without_tracing: bits & 8 != 0,
})

// `gain` is how many more cells could be compared, if all the usable scenes were taken.
pub data Advice { loosening: Loosening, filters: Filters, gain: Int }

pub fn advise(scenes: [Scene], area: Area, event: Date, filters: Filters) -> List<Advice> {
  claim every tip in result { is_true(tip, scenes, area, event, filters) }

  // A filter that would help by itself is never passed over.
  claim every loosening: Loosening {
    if loosening.count() == 1 and gain_of(loosening, scenes, area, event, filters) > 0 {
      result.any(tip => tip.loosening == loosening)
    }
  }

  // A tip for several filters is the only tip, and no set that would help is preferred to it.
  claim every tip in result {
    tip.loosening.count() == 1
      or (result.size == 1 and is_preferred(tip, scenes, area, event, filters))
  }

  claim if result.is_empty() { gain_of(everything, scenes, area, event, filters) <= 0 }

  now = most_comparable(Survey(scenes, area, event, filters))
  if now == area.cells.size { return [] }
  alone = helpful(1, scenes, area, event, filters, now)
  if not alone.is_empty() { return alone }

  // If all four don't help then no fewer would, which spares a drag from trying every set.
  all_four = best_of(helpful(4, scenes, area, event, filters, now)) else return []
  if best_of(helpful(2, scenes, area, event, filters, now)) is some(two) { return [two] }
  if best_of(helpful(3, scenes, area, event, filters, now)) is some(three) { return [three] }
  [all_four]
}

fn best_of(tips: [Advice]) -> Advice? {
  tips.min_by(tip => {
    set = tip.loosening
    (set.without_tracing, -tip.gain, set.any_sharpness, set.later)
  })
}

// A tip for each set of this many filters that makes more than `now` cells fillable.
fn helpful(
  count: Int,
  scenes: [Scene],
  area: Area,
  event: Date,
  filters: Filters,
  now: Int,
) -> List<Advice> {
  proved require now == fillable(Survey(scenes, area, event, filters))
  claim every tip in result {
    tip.loosening.count() == count and is_true(tip, scenes, area, event, filters)
  }

  claim every set: Loosening {
    gain = gain_of(set, scenes, area, event, filters)
    if set.count() == count and gain > 0 {
      any tip in result { tip.loosening == set and tip.gain == gain }
    }
  }

  prove every set: Loosening { loosenings.has(set) }

  var tips = List<Advice>()
  for at, loosening in loosenings {
    invariant every set in loosenings[..at] {
      gain = gain_of(set, scenes, area, event, filters)
      if set.count() == count and gain > 0 {
        any tip in tips { tip.loosening == set and tip.gain == gain }
      }
    }

    if loosening.count() != count { continue }
    looser = loosen(filters, loosening)
    gain = most_comparable(Survey(scenes, area, event, looser)) - now
    if gain > 0 { tips.push(Advice { loosening, filters: looser, gain }) }
  }

  tips
}

spec fn is_true(tip: Advice, scenes: [Scene], area: Area, event: Date, filters: Filters) -> Bool {
  loosens_only(tip.loosening, filters, tip.filters)
    and tip.gain > 0
    and tip.gain
      == fillable(Survey(scenes, area, event, tip.filters))
        - fillable(Survey(scenes, area, event, filters))
}

spec fn gain_of(set: Loosening, scenes: [Scene], area: Area, event: Date, filters: Filters) -> Int {
  fillable(Survey(scenes, area, event, loosen(filters, set)))
    - fillable(Survey(scenes, area, event, filters))
}

spec fn is_preferred(
  tip: Advice,
  scenes: [Scene],
  area: Area,
  event: Date,
  filters: Filters,
) -> Bool {
  every rival: Loosening {
    gain = gain_of(rival, scenes, area, event, filters)
    gain <= 0 or standing(tip.loosening, tip.gain) <= standing(rival, gain)
  }
}

// The fewest filters come first. Among those, a set is preferred if it leaves tracing alone, gains
// more, leaves sharpness alone, or leaves the days after alone, in that order.
spec fn standing(set: Loosening, gain: Int) -> (Int, Bool, Int, Bool, Bool) {
  (set.count(), set.without_tracing, -gain, set.any_sharpness, set.later)
}

// Nobody is left at a dead end: there's a tip if any setting of the filters could fill more ground.
pub proof fn a_way_out_gets_a_tip(
  scenes: [Scene],
  area: Area,
  event: Date,
  filters: Filters,
  other: Filters,
) {
  require other.max_pixel_cm <= 1000
  require fillable(Survey(scenes, area, event, other))
    > fillable(Survey(scenes, area, event, filters))
  claim not advise(scenes, area, event, filters).is_empty()

  spec found = Survey(scenes, area, event, other)
  spec widest = Survey(scenes, area, event, loosen(filters, everything))
  prove every view in found.before { widest.before.has(view) }
  prove every view in found.after { widest.after.has(view) }
  prove fillable(found) <= fillable(widest)
}

pub fn most_comparable(survey: Survey) -> Int {
  claim result == fillable(survey)

  ids = survey.before.map(view => view.listing.id) + survey.after.map(view => view.listing.id)
  coverage.count_comparable(survey, ids)
}

// How much of the area is clear in some usable scene on each side.
spec fn fillable(survey: Survey) -> Int {
  range_list(0, survey.spots)
    .count(spot => is_shown(survey.before, spot) and is_shown(survey.after, spot))
}

// Taking a tip leaves the other filters alone. Above all, it never drops the need for tracing
// without saying so.
spec fn loosens_only(loosening: Loosening, from: Filters, to: Filters) -> Bool {
  to.max_pixel_cm == (if loosening.any_sharpness { 1000 } else { from.max_pixel_cm })
    and to.max_days_before == (if loosening.older { 180 } else { from.max_days_before })
    and to.max_days_after == (if loosening.later { 180 } else { from.max_days_after })
    and to.must_allow_tracing == (from.must_allow_tracing and not loosening.without_tracing)
}

fn loosen(filters: Filters, loosening: Loosening) -> Filters {
  claim loosens_only(loosening, filters, result)

  var looser = filters
  if loosening.any_sharpness { looser.max_pixel_cm = scene.coarsest_cm }
  if loosening.older { looser.max_days_before = scene.max_days }
  if loosening.later { looser.max_days_after = scene.max_days }
  if loosening.without_tracing { looser.must_allow_tracing = false }
  looser
}
