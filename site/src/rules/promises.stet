// What a coordinator relies on, stated in terms of the catalog's own scenes and the map's cells, so
// that it doesn't depend on how a Survey is put together.
import time { Date, days_between }
import ./area { Area }
import ./coverage { is_comparable, is_seen, shows }
import ./handout { hand_out }
import ./plan { is_usable, resolve }
import ./ranking { best_first }
import ./scene { Filters, Listing, Scene, Side }
import ./squares { SquareSize }
import ./suggestions { suggest }
import ./survey { Survey, View }
import ./villages { Footprint, spots_in }

spec fn is_clear_on(
  side: Side,
  cell: Int,
  scenes: [Scene],
  plan: [Int],
  event: Date,
  filters: Filters,
) -> Bool {
  any scene in scenes {
    plan.has(scene.listing.id)
      and scene.listing.judge(event, filters) == :usable(side)
      and scene.clear.has(cell)
  }
}

// A cell counts if, and only if, it's clear in a usable scene of the plan on each side.
pub proof fn comparable_means_clear_on_both_sides(
  scenes: [Scene],
  area: Area,
  event: Date,
  filters: Filters,
  plan: [Int],
  spot: Int,
) {
  require 0 <= spot < area.cells.size
  claim is_comparable(Survey(scenes, area, event, filters), plan, spot)
    == (is_clear_on(:before, area.cells[spot], scenes, plan, event, filters)
      and is_clear_on(:after, area.cells[spot], scenes, plan, event, filters))

  // Taking one side at a time spares the prover its longest search.
  spec found = Survey(scenes, area, event, filters)
  prove is_seen(found.before, plan, spot)
    == is_clear_on(:before, area.cells[spot], scenes, plan, event, filters)
  prove is_seen(found.after, plan, spot)
    == is_clear_on(:after, area.cells[spot], scenes, plan, event, filters)
}

// Volunteers who need to trace are never sent to ground that they can only see, on either side of
// the disaster, in a scene that forbids it.
pub proof fn counted_ground_can_be_traced(
  scenes: [Scene],
  area: Area,
  event: Date,
  filters: Filters,
  plan: [Int],
  spot: Int,
) {
  require 0 <= spot < area.cells.size and filters.must_allow_tracing
  require is_comparable(Survey(scenes, area, event, filters), plan, spot)
  claim any scene in scenes {
    scene.listing.taken < event and lets_trace(scene, area.cells[spot], plan)
  }

  claim any scene in scenes {
    scene.listing.taken > event and lets_trace(scene, area.cells[spot], plan)
  }

  comparable_means_clear_on_both_sides(scenes, area, event, filters, plan, spot)
}

spec fn lets_trace(scene: Scene, cell: Int, plan: [Int]) -> Bool {
  plan.has(scene.listing.id) and scene.listing.permission != :view_only and scene.clear.has(cell)
}

// The page looks a scene up by its id, and an Archive claims that this holds of its scenes.
spec fn are_numbered(scenes: [Scene]) -> Bool {
  every id, scene in scenes { scene.listing.id == id }
}

// This is written from the filters' own words, and doesn't call the code that applies them.
spec fn passes(listing: Listing, event: Date, filters: Filters) -> Bool {
  listing.pixel_cm <= filters.max_pixel_cm
    and listing.taken != event
    and days_between(listing.taken, event) <= filters.max_days_before
    and days_between(event, listing.taken) <= filters.max_days_after
    and not (filters.must_allow_tracing and listing.permission == :view_only)
}

// Whatever was picked, even by a doctored link, no scene that a filter shuts out is ever in use.
pub proof fn scenes_in_use_pass_the_filters(
  scenes: [Scene],
  area: Area,
  event: Date,
  filters: Filters,
  picks: [Int],
  villages: [Footprint],
  villages_first: Bool,
) {
  require are_numbered(scenes)

  spec found = Survey(scenes, area, event, filters)
  spec best = best_first(found, spots_in(area, villages), villages_first).first()
  claim every id in resolve(found, picks, best, event) {
    0 <= id < scenes.size and passes(scenes[id].listing, event, filters)
  }

  prove every id: Int {
    if is_usable(found, id) {
      0 <= id < scenes.size and passes(scenes[id].listing, event, filters)
    }
  }
}

// Whenever any scene is in use, so is every chosen scene that passes the filters.
pub proof fn chosen_scenes_stay_in_use(
  scenes: [Scene],
  area: Area,
  event: Date,
  filters: Filters,
  picks: [Int],
  villages: [Footprint],
  villages_first: Bool,
) {
  spec found = Survey(scenes, area, event, filters)
  spec best = best_first(found, spots_in(area, villages), villages_first).first()
  spec in_use = resolve(found, picks, best, event)
  claim in_use.is_empty() or every scene in scenes {
    if picks.has(scene.listing.id) and passes(scene.listing, event, filters) {
      in_use.has(scene.listing.id)
    }
  }
}

// A chosen scene that's in use is still in use once the switch has been turned, either way.
pub proof fn the_switch_drops_no_chosen_scene(
  found: Survey,
  event: Date,
  picks: [Int],
  village_spots: [Size],
) {
  require every spot in village_spots { spot < found.spots }

  spec off = resolve(found, picks, best_first(found, village_spots, false).first(), event)
  spec on = resolve(found, picks, best_first(found, village_spots, true).first(), event)
  claim every id in picks { on.has(id) == off.has(id) }
}

// Nobody is sent for a scene that a filter shuts out, or for one that they already have.
pub proof fn suggested_scenes_are_usable_and_new(
  scenes: [Scene],
  area: Area,
  event: Date,
  filters: Filters,
  in_use: [Int],
) {
  require are_numbered(scenes)
  claim every step in suggest(Survey(scenes, area, event, filters), in_use) {
    every listing in step.scenes {
      scenes.get(listing.id)?.listing == listing
        and passes(listing, event, filters)
        and not in_use.has(listing.id)
    }
  }
}

// No volunteer is sent to a cloud, or to a scene that's not in use or is from the wrong side.
pub proof fn a_task_is_clear_in_both_of_its_scenes(
  scenes: [Scene],
  area: Area,
  event: Date,
  filters: Filters,
  plan: [Int],
  size: SquareSize,
) {
  spec found = Survey(scenes, area, event, filters)
  spec tasks = hand_out(found, area, plan, size)
  claim every task in tasks { plan.has(task.before.id) and plan.has(task.after.id) }
  claim every task in tasks { task.before.taken < event < task.after.taken }
  claim every task in tasks {
    every spot in task.spots { is_clear_in(task.before, area.cells[spot], scenes) }
  }

  claim every task in tasks {
    every spot in task.spots { is_clear_in(task.after, area.cells[spot], scenes) }
  }

  prove every view in found.before { view.listing.taken < event }
  prove every view in found.after { view.listing.taken > event }
  prove every view in found.before { is_cut_from(view, scenes, area) }
  prove every view in found.after { is_cut_from(view, scenes, area) }
}

spec fn is_cut_from(view: View, scenes: [Scene], area: Area) -> Bool {
  every spot, cell in area.cells {
    not shows(view, spot) or is_clear_in(view.listing, cell, scenes)
  }
}

spec fn is_clear_in(listing: Listing, cell: Int, scenes: [Scene]) -> Bool {
  any scene in scenes { scene.listing == listing and scene.clear.has(cell) }
}

// Nobody is told just to look at ground that two of the scenes in use would let them trace.
pub proof fn traceable_ground_is_never_look_only(
  scenes: [Scene],
  area: Area,
  event: Date,
  filters: Filters,
  plan: [Int],
  size: SquareSize,
  spot: Size,
) {
  require spot < area.cells.size
  require any scene in scenes {
    scene.listing.judge(event, filters) == :usable(:before)
      and lets_trace(scene, area.cells[spot], plan)
  }

  require any scene in scenes {
    scene.listing.judge(event, filters) == :usable(:after)
      and lets_trace(scene, area.cells[spot], plan)
  }

  claim every task in hand_out(Survey(scenes, area, event, filters), area, plan, size) {
    task.can_trace() or not task.spots.has(spot)
  }

  spec found = Survey(scenes, area, event, filters)
  prove handout.lets_trace(handout.used(found.before, plan), spot)
  prove handout.lets_trace(handout.used(found.after, plan), spot)
}
