// Ranks pairs of scenes by the ground that's clear in both.
import time { Date }
import ./area { Area }
import ./scene { Filters, Listing, Scene }
import ./survey { Survey, View, agree_inside, clouds_outside_are_left_out }
import ./villages { Footprint, spots_in }

pub data Pair {
  before: Listing,
  after: Listing,
  // How many of the area's cells are clear in both, and how many of those are in its villages.
  cells: Int,
  village_cells: Int,
}

// A pair is only as sharp as its coarser scene.
pub fn coarser_cm(before: Listing, after: Listing) -> Int { max(before.pixel_cm, after.pixel_cm) }

pub fn days_apart(before: Listing, after: Listing) -> Int { after.days_from(before.taken) }

fn pair_of(before: View, after: View, village_spots: [Size]) -> Pair {
  require before.is_clear_at.size == after.is_clear_at.size
  proved require every spot in village_spots { spot < before.is_clear_at.size }
  claim result.before == before.listing and result.after == after.listing
  claim result.cells == range_list(0, before.is_clear_at.size)
    .count(spot => before.is_clear_at[spot] and after.is_clear_at[spot])
  claim result.village_cells
    == village_spots.count(spot => before.is_clear_at[spot] and after.is_clear_at[spot])

  var cells = 0
  for spot in 0..before.is_clear_at.size {
    if before.is_clear_at[spot] and after.is_clear_at[spot] { cells += 1 }
  }

  village_cells = village_spots.count(spot => before.is_clear_at[spot] and after.is_clear_at[spot])
  Pair { before: before.listing, after: after.listing, cells, village_cells }
}

// Every pair that shows some ground in both scenes, with the most ground first. A tie goes to the
// sharper pair, and then to the one whose scenes are closer in time.
pub fn rank(survey: Survey, village_spots: [Size]) -> List<Pair> {
  require every spot in village_spots { spot < survey.spots }
  claim every pair in result {
    0 < pair.cells <= survey.spots and any before in survey.before {
      any after in survey.after { pair == pair_of(before, after, village_spots) }
    }
  }

  claim every before in survey.before {
    every after in survey.after {
      pair_of(before, after, village_spots).cells == 0
        or result.has(pair_of(before, after, village_spots))
    }
  }

  claim every later in 0..result.size {
    every earlier in 0..later { standing(result[earlier]) <= standing(result[later]) }
  }

  var pairs = List<Pair>()
  for before in survey.before {
    for after in survey.after {
      pair = pair_of(before, after, village_spots)
      if pair.cells > 0 { pairs.push(pair) }
    }
  }

  pairs.sort_by(
    pair => (-pair.cells, coarser_cm(pair.before, pair.after), days_apart(pair.before, pair.after))
  )
  pairs
}

// The pairs as they're offered, so the first is the best.
pub fn best_first(survey: Survey, village_spots: [Size], villages_first: Bool) -> List<Pair> {
  require every spot in village_spots { spot < survey.spots }

  // The switch changes nothing but the order, and not even that if there's no village.
  spec usual = rank(survey, village_spots)
  claim is_permutation(result, usual)
  claim if not villages_first or village_spots.is_empty() { result == usual }

  claim if villages_first {
    every later in 0..result.size {
      every earlier in 0..later {
        (-result[earlier].village_cells, standing(result[earlier]))
          <= (-result[later].village_cells, standing(result[later]))
      }
    }
  }

  claim if villages_first {
    keeps_ties(result, usual, (a, b) => a.village_cells > b.village_cells)
  }

  var pairs = rank(survey, village_spots)

  // Sorts are stable, so ties stay as they were ranked.
  if villages_first { pairs.sort_by(pair => -pair.village_cells) }
  pairs
}

spec fn standing(pair: Pair) -> (Int, Int, Int) {
  (
    -pair.cells,
    max(pair.before.pixel_cm, pair.after.pixel_cm),
    time.days_between(pair.before.taken, pair.after.taken),
  )
}

// With villages first, nobody is started on one pair when another would show more of the houses.
pub proof fn no_pair_shows_more_of_the_villages(
  survey: Survey,
  village_spots: [Size],
  before: View,
  after: View,
) {
  require every spot in village_spots { spot < survey.spots }
  require survey.before.has(before) and survey.after.has(after)

  spec offered = best_first(survey, village_spots, true)
  claim village_spots.count(spot => before.is_clear_at[spot] and after.is_clear_at[spot])
    <= (offered.first()?.village_cells else 0)

  spec pair = pair_of(before, after, village_spots)
  if pair.cells == 0 {
    prove every spot in 0..survey.spots {
      not (before.is_clear_at[spot] and after.is_clear_at[spot])
    }
  } else {
    prove offered.has(pair)
  }
}

pub proof fn clouds_outside_never_move_a_pair(
  scenes: [Scene],
  others: [Scene],
  area: Area,
  event: Date,
  filters: Filters,
  villages: [Footprint],
  villages_first: Bool,
) {
  require agree_inside(scenes, others, area)

  spec village_spots = spots_in(area, villages)
  claim best_first(Survey(scenes, area, event, filters), village_spots, villages_first)
    == best_first(Survey(others, area, event, filters), village_spots, villages_first)

  clouds_outside_are_left_out(scenes, others, area, event, filters)
}
