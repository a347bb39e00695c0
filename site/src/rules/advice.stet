// Which filter to loosen, when there are holes that no usable scene can fill.
import time { Date }
import ./area { Area }
import ./coverage { is_shown }
import ./scene { Filters, Scene }
import ./survey { Survey }

pub type Loosening = any_sharpness | older | later | without_tracing

// `gain` is how many more cells could be compared, if all the usable scenes were taken.
pub data Advice { loosening: Loosening, filters: Filters, gain: Int }

pub fn advise(scenes: [Scene], area: Area, event: Date, filters: Filters) -> List<Advice> {
  claim every tip in result {
    loosens_only(tip.loosening, filters, tip.filters)
      and tip.gain > 0
      and tip.gain
        == fillable(Survey(scenes, area, event, tip.filters))
          - fillable(Survey(scenes, area, event, filters))
  }

  // A filter that would help by itself is never passed over.
  claim every loosening: Loosening {
    result.any(tip => tip.loosening == loosening)
      or fillable(Survey(scenes, area, event, loosen(filters, loosening)))
        <= fillable(Survey(scenes, area, event, filters))
  }

  now = most_comparable(Survey(scenes, area, event, filters))
  if now == area.cells.size { return [] }
  var tips = List<Advice>()
  for loosening in Loosening.all {
    looser = loosen(filters, loosening)
    gain = most_comparable(Survey(scenes, area, event, looser)) - now
    if gain > 0 { tips.push(Advice { loosening, filters: looser, gain }) }
  }

  tips
}

// Nobody is left at a dead end: there's a tip if any setting of the filters could fill more ground.
pub proof fn a_way_out_gets_a_tip(
  scenes: [Scene],
  area: Area,
  event: Date,
  filters: Filters,
  other: Filters,
) {
  require other.max_pixel_cm <= 1000
  require fillable(Survey(scenes, area, event, other))
    > fillable(Survey(scenes, area, event, filters))
  claim not advise(scenes, area, event, filters).is_empty()
}

pub fn most_comparable(survey: Survey) -> Int {
  claim result == fillable(survey)

  ids = survey.before.map(view => view.listing.id) + survey.after.map(view => view.listing.id)
  coverage.count_comparable(survey, ids)
}

// How much of the area is clear in some usable scene on each side.
spec fn fillable(survey: Survey) -> Int {
  range_list(0, survey.spots)
    .count(spot => is_shown(survey.before, spot) and is_shown(survey.after, spot))
}

// Taking a tip leaves the other filters alone. Above all, it never drops the need for tracing
// without saying so.
spec fn loosens_only(loosening: Loosening, from: Filters, to: Filters) -> Bool {
  to.max_pixel_cm == (if loosening == :any_sharpness { 1000 } else { from.max_pixel_cm })
    and to.max_days_before == (if loosening == :older { 180 } else { from.max_days_before })
    and to.max_days_after == (if loosening == :later { 180 } else { from.max_days_after })
    and to.must_allow_tracing == (from.must_allow_tracing and loosening != :without_tracing)
}

fn loosen(filters: Filters, loosening: Loosening) -> Filters {
  claim loosens_only(loosening, filters, result)

  match loosening {
    :any_sharpness => Filters { ..filters, max_pixel_cm: scene.coarsest_cm }
    :older => Filters { ..filters, max_days_before: scene.max_days }
    :later => Filters { ..filters, max_days_after: scene.max_days }
    :without_tracing => Filters { ..filters, must_allow_tracing: false }
  }
}
