// What a coordinator relies on, stated in terms of the catalog's own scenes and the map's cells, so
// that it doesn't depend on how a Survey is put together.
import time { Date, days_between }
import ./area { Area }
import ./coverage { is_comparable, is_seen }
import ./plan { is_usable, resolve }
import ./ranking { rank }
import ./scene { Filters, Listing, Scene, Side }
import ./suggestions { suggest }
import ./survey { Survey }

spec fn is_clear_on(
  side: Side,
  cell: Int,
  scenes: [Scene],
  plan: [Int],
  event: Date,
  filters: Filters,
) -> Bool {
  any scene in scenes {
    plan.has(scene.listing.id)
      and scene.listing.judge(event, filters) == :usable(side)
      and scene.clear.has(cell)
  }
}

// A cell counts if, and only if, it's clear in a usable scene of the plan on each side.
pub proof fn comparable_means_clear_on_both_sides(
  scenes: [Scene],
  area: Area,
  event: Date,
  filters: Filters,
  plan: [Int],
  spot: Int,
) {
  require 0 <= spot < area.cells.size
  claim is_comparable(Survey(scenes, area, event, filters), plan, spot)
    == (is_clear_on(:before, area.cells[spot], scenes, plan, event, filters)
      and is_clear_on(:after, area.cells[spot], scenes, plan, event, filters))

  // Taking one side at a time spares the prover its longest search.
  spec found = Survey(scenes, area, event, filters)
  prove is_seen(found.before, plan, spot)
    == is_clear_on(:before, area.cells[spot], scenes, plan, event, filters)
  prove is_seen(found.after, plan, spot)
    == is_clear_on(:after, area.cells[spot], scenes, plan, event, filters)
}

// Volunteers who need to trace are never sent to ground that they can only see, on either side of
// the disaster, in a scene that forbids it.
pub proof fn counted_ground_can_be_traced(
  scenes: [Scene],
  area: Area,
  event: Date,
  filters: Filters,
  plan: [Int],
  spot: Int,
) {
  require 0 <= spot < area.cells.size and filters.must_allow_tracing
  require is_comparable(Survey(scenes, area, event, filters), plan, spot)
  claim any scene in scenes {
    scene.listing.taken < event and lets_trace(scene, area.cells[spot], plan)
  }

  claim any scene in scenes {
    scene.listing.taken > event and lets_trace(scene, area.cells[spot], plan)
  }

  comparable_means_clear_on_both_sides(scenes, area, event, filters, plan, spot)
}

spec fn lets_trace(scene: Scene, cell: Int, plan: [Int]) -> Bool {
  plan.has(scene.listing.id) and scene.listing.permission != :view_only and scene.clear.has(cell)
}

// The page looks a scene up by its id, and an Archive claims that this holds of its scenes.
spec fn are_numbered(scenes: [Scene]) -> Bool {
  every id, scene in scenes { scene.listing.id == id }
}

// This is written from the filters' own words, and doesn't call the code that applies them.
spec fn passes(listing: Listing, event: Date, filters: Filters) -> Bool {
  listing.pixel_cm <= filters.max_pixel_cm
    and listing.taken != event
    and days_between(listing.taken, event) <= filters.max_days_before
    and days_between(event, listing.taken) <= filters.max_days_after
    and not (filters.must_allow_tracing and listing.permission == :view_only)
}

// Whatever was picked, even by a doctored link, no scene that a filter shuts out is ever in use.
pub proof fn scenes_in_use_pass_the_filters(
  scenes: [Scene],
  area: Area,
  event: Date,
  filters: Filters,
  picks: [Int],
) {
  require are_numbered(scenes)

  spec found = Survey(scenes, area, event, filters)
  claim every id in resolve(found, picks, rank(found).first(), event) {
    0 <= id < scenes.size and passes(scenes[id].listing, event, filters)
  }

  prove every id: Int {
    if is_usable(found, id) {
      0 <= id < scenes.size and passes(scenes[id].listing, event, filters)
    }
  }
}

// Whenever any scene is in use, so is every chosen scene that passes the filters.
pub proof fn chosen_scenes_stay_in_use(
  scenes: [Scene],
  area: Area,
  event: Date,
  filters: Filters,
  picks: [Int],
) {
  spec found = Survey(scenes, area, event, filters)
  spec in_use = resolve(found, picks, rank(found).first(), event)
  claim in_use.is_empty() or every scene in scenes {
    if picks.has(scene.listing.id) and passes(scene.listing, event, filters) {
      in_use.has(scene.listing.id)
    }
  }
}

// Nobody is sent for a scene that a filter shuts out, or for one that they already have.
pub proof fn suggested_scenes_are_usable_and_new(
  scenes: [Scene],
  area: Area,
  event: Date,
  filters: Filters,
  in_use: [Int],
) {
  require are_numbered(scenes)
  claim every step in suggest(Survey(scenes, area, event, filters), in_use) {
    every listing in step.scenes {
      scenes.get(listing.id)?.listing == listing
        and passes(listing, event, filters)
        and not in_use.has(listing.id)
    }
  }
}
