// Suggests scenes that fill the holes which a plan leaves.
import ./coverage { Ground, comparable_cells, count_comparable, cover, is_comparable, is_shown }
import ./scene { Listing }
import ./survey { Survey, View }

// A step is one scene, or two where holes are hidden on both sides of the event.
pub data Step {
  scenes: List<Listing>,
  // The plan once this step is taken, and how many more cells it compares.
  plan: List<Int>,
  gain: Int,
}

// Every hole that's left is hidden in all the usable scenes on one side.
spec fn is_complete(survey: Survey, plan: [Int]) -> Bool {
  are_spent(survey, plan, survey.before, survey.after)
}

// The step keeps all of the plan, adds just the new scenes that it names, and gains what it says.
spec fn follows(survey: Survey, plan: [Int], step: Step) -> Bool {
  are_new(survey, plan, step.scenes)
    and step.plan == plan + step.scenes.map(listing => listing.id)
    and step.gain > 0
    and comparable_cells(survey, step.plan) == comparable_cells(survey, plan) + step.gain
}

// These are one or two of the survey's scenes, and the plan has neither of them.
spec fn are_new(survey: Survey, plan: [Int], scenes: [Listing]) -> Bool {
  1 <= scenes.size <= 2 and every listing in scenes {
    not plan.has(listing.id) and (offers(survey.before, listing) or offers(survey.after, listing))
  }
}

spec fn offers(views: [View], listing: Listing) -> Bool {
  any view in views { view.listing == listing }
}

spec fn plan_after(plan: [Int], steps: [Step], count: Int) -> [Int] {
  if 0 < count <= steps.size { steps[count - 1].plan } else { plan }
}

// The steps to take in turn, until no usable scene would fill any more.
pub fn suggest(survey: Survey, plan: [Int]) -> List<Step> {
  claim terminates
  claim every i, step in result { follows(survey, plan_after(plan, result, i), step) }
  claim every step in result { are_new(survey, plan, step.scenes) }
  claim is_complete(survey, plan_after(plan, result, result.size))

  var steps = List<Step>(), reached: List<Int> = copy plan
  loop {
    decreases survey.spots - comparable_cells(survey, reached)
    invariant reached == plan_after(plan, steps, steps.size)
    invariant every id in plan { reached.has(id) }

    step = next_step(survey, reached) else return steps
    reached = step.plan
    steps.push(step)
  }
}

fn next_step(survey: Survey, plan: [Int]) -> Step? {
  claim if result is some(step) { follows(survey, plan, step) } else { is_complete(survey, plan) }

  best = try best_candidate(survey, plan)
  larger = plan + best.scenes.map(listing => listing.id)
  proof coverage.a_filled_hole_counts(survey, plan, larger)
  gain = count_comparable(survey, larger) - count_comparable(survey, plan)
  Step { scenes: best.scenes, plan: larger, gain }
}

data Candidate { scenes: List<Listing>, filled: Int }

spec fn helps(survey: Survey, plan: [Int], scenes: [Listing]) -> Bool {
  any spot in 0..survey.spots {
    not is_comparable(survey, plan, spot)
      and is_comparable(survey, plan + scenes.map(listing => listing.id), spot)
  }
}

// The plan already compares all the ground that any pair of these views would.
spec fn are_spent(survey: Survey, plan: [Int], befores: [View], afters: [View]) -> Bool {
  every spot in 0..survey.spots {
    is_comparable(survey, plan, spot) or not (is_shown(befores, spot) and is_shown(afters, spot))
  }
}

// Tries every pair. One of its scenes may be in the plan already, and then only the other is new.
fn best_candidate(survey: Survey, plan: [Int]) -> Candidate? {
  claim if result is some(best) {
    helps(survey, plan, best.scenes)
  } else {
    is_complete(survey, plan)
  }

  claim if result is some(best) { are_new(survey, plan, best.scenes) }

  grounds = cover(survey, plan)
  holes = find_holes(grounds)
  var best: Candidate? = none
  for b, before in survey.before {
    invariant if best is some(found) {
      helps(survey, plan, found.scenes)
    } else {
      are_spent(survey, plan, survey.before[..b], survey.after)
    }

    for a, after in survey.after {
      invariant if best is some(found) {
        helps(survey, plan, found.scenes)
      } else {
        are_spent(survey, plan, survey.before[..b], survey.after)
          and are_spent(survey, plan, [before], survey.after[..a])
      }

      filled = count_filled(before, after, grounds, holes)
      prove filled > 0 or are_spent(survey, plan, [before], [after])
      if filled == 0 { continue }
      candidate = Candidate { scenes: new_scenes(before, after, plan), filled }
      if best is some(rival) and not candidate.beats(rival) { continue }
      best = candidate
    }
  }

  best
}

fn find_holes(grounds: [Ground]) -> List<Size> {
  claim every spot in result { spot < grounds.size and grounds[spot] != :comparable }
  claim every spot in 0..grounds.size { grounds[spot] == :comparable or result.has(spot) }

  var holes = List<Size>()
  for spot, ground in grounds {
    if ground != :comparable { holes.push(spot) }
  }

  holes
}

fn count_filled(before: View, after: View, grounds: [Ground], holes: [Size]) -> Int {
  holes.count(
    spot => (grounds[spot].has_before or before.is_clear_at[spot])
      and (grounds[spot].has_after or after.is_clear_at[spot])
  )
}

fn new_scenes(before: View, after: View, plan: [Int]) -> List<Listing> {
  var scenes = List<Listing>()
  if not plan.has(before.listing.id) { scenes.push(before.listing) }
  if not plan.has(after.listing.id) { scenes.push(after.listing) }
  scenes
}

// The most ground for each new scene wins. A tie goes to fewer scenes, and then to sharper ones.
fn Candidate.beats(self, rival: Candidate) -> Bool {
  (@filled * rival.scenes.size, -@scenes.size, -@pixel_cm())
    > (rival.filled * @scenes.size, -rival.scenes.size, -rival.pixel_cm())
}

fn Candidate.pixel_cm(self) -> Int { @scenes.map(listing => listing.pixel_cm).max() else 0 }
