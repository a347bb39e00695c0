// What the usable scenes show of one area. Ranking and planning work from a Survey alone, and it
// holds nothing from outside the area, so clouds out there can't affect them.
import time { Date }
import ./area { Area }
import ./scene { Filters, Listing, Scene, Side }

// One scene, cut down to the area. A *spot* is a position in the area's list of cells.
pub data View { listing: Listing, is_clear_at: List<Bool> }

fn crop(scene: Scene, area: Area) -> View {
  claim result.listing == scene.listing and result.is_clear_at.size == area.cells.size
  claim every spot, cell in area.cells { result.is_clear_at[spot] == scene.clear.has(cell) }

  View { listing: scene.listing, is_clear_at: area.cells.map(cell => scene.clear.has(cell)) }
}

pub type Survey {
  pub readonly spots: Size,
  pub readonly before: List<View>,
  pub readonly after: List<View>,
}
  claim every view in @before { view.is_clear_at.size == @spots }
  claim every view in @after { view.is_clear_at.size == @spots }

pub fn Survey.new(scenes: [Scene], area: Area, event: Date, filters: Filters) -> Survey {
  claim result.spots == area.cells.size
  claim result.before == views_on(:before, scenes, area, event, filters)
  claim result.after == views_on(:after, scenes, area, event, filters)

  var before = List<View>(), after = List<View>()
  for scene in scenes {
    match scene.listing.judge(event, filters) {
      :usable(:before) => before.push(crop(scene, area))
      :usable(:after) => after.push(crop(scene, area))
      :excluded(_) => {}
    }
  }

  Survey { spots: area.cells.size, before, after }
}

spec fn views_on(side: Side, scenes: [Scene], area: Area, event: Date, filters: Filters) -> [View] {
  scenes.filter(it => it.listing.judge(event, filters) == :usable(side)).map(it => crop(it, area))
}

// The two catalogs list the same scenes, whose clouds may differ anywhere but in the area.
pub spec fn agree_inside(scenes: [Scene], others: [Scene], area: Area) -> Bool {
  scenes.size == others.size and every i, scene in scenes {
    scene.listing == others[i].listing
      and every cell in area.cells { scene.clear.has(cell) == others[i].clear.has(cell) }
  }
}

pub proof fn clouds_outside_are_left_out(
  scenes: [Scene],
  others: [Scene],
  area: Area,
  event: Date,
  filters: Filters,
) {
  require agree_inside(scenes, others, area)
  claim Survey(scenes, area, event, filters) == Survey(others, area, event, filters)

  same_views(:before, scenes, others, area, event, filters)
  same_views(:after, scenes, others, area, event, filters)
}

proof fn same_views(
  side: Side,
  scenes: [Scene],
  others: [Scene],
  area: Area,
  event: Date,
  filters: Filters,
) {
  require agree_inside(scenes, others, area)
  claim views_on(side, scenes, area, event, filters) == views_on(side, others, area, event, filters)

  if scenes.size > 0 {
    last = scenes.size - 1
    same_views(side, scenes[..last], others[..last], area, event, filters)
    prove crop(scenes[last], area) == crop(others[last], area)
  }
}
