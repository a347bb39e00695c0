// Which filter to loosen, when there are holes that no usable scene can fill.
import time { Date }
import ./area { Area }
import ./coverage
import ./scene { Filters, Scene }
import ./survey { Survey }

pub type Loosening = any_sharpness | older | later | without_tracing

// `gain` is how many more cells could be compared, if all the usable scenes were taken.
pub data Advice { loosening: Loosening, filters: Filters, gain: Int }

pub fn advise(scenes: [Scene], area: Area, event: Date, filters: Filters) -> List<Advice> {
  now = most_comparable(Survey(scenes, area, event, filters))
  if now == area.cells.size { return [] }
  Loosening.all.filter_map(loosening => {
    looser = loosen(filters, loosening)
    gain = most_comparable(Survey(scenes, area, event, looser)) - now
    if gain > 0 { Advice { loosening, filters: looser, gain } } else { none }
  })
}

pub fn most_comparable(survey: Survey) -> Int {
  ids = survey.before.map(view => view.listing.id) + survey.after.map(view => view.listing.id)
  coverage.count_comparable(survey, ids)
}

fn loosen(filters: Filters, loosening: Loosening) -> Filters {
  match loosening {
    :any_sharpness => Filters { ..filters, max_pixel_cm: scene.coarsest_cm }
    :older => Filters { ..filters, max_days_before: scene.max_days }
    :later => Filters { ..filters, max_days_after: scene.max_days }
    :without_tracing => Filters { ..filters, must_allow_tracing: false }
  }
}
