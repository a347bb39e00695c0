import ./ranking
import ./scene { Scene }
import ./sketches { locked, sketch, survey_of }

fn suggested(cells: Int, scenes: [Scene]) -> List<(List<Int>, Int)> {
  suggest(survey_of(cells, scenes), [1, 2]).map(step => (step.scenes.map(it => it.id), step.gain))
}

test "each step counts only the ground that earlier ones left" {
  expect suggested(8, [
    sketch(1, -5, "........"),
    sketch(2, 5, "..######"),
    sketch(3, 6, "####...#"),
    sketch(4, 7, "#.....##"),
    sketch(5, 8, "......##", pixel_cm: 301),
  ]) == [([4], 4), ([3], 1)]
}

test "a hole that's hidden on both sides takes two scenes at once" {
  expect suggested(3, [
    sketch(1, -5, ".##"), sketch(2, 5, ".##"), sketch(3, -6, "#.."), sketch(4, 6, "#.."),
  ]) == [([3, 4], 2)]
}

test "one scene that does as well as two is preferred, and then a sharper one" {
  expect suggested(3, [
    sketch(1, -5, "..."), sketch(2, 5, ".##"), sketch(3, -6, "..."),
    sketch(4, 6, "#..", pixel_cm: 150), sketch(5, 7, "#.."),
  ]) == [([5], 2)]
}

test "two scenes only come first if they gain more than twice what one does" {
  start = [sketch(1, -5, "....#####"), sketch(2, 5, "..#######"), sketch(3, 6, "##..#####")]
  expect suggested(9, start + [sketch(4, -6, "####...##"), sketch(5, 7, "####...##")])
    == [([3], 2), ([4, 5], 3)]
  expect suggested(9, start + [sketch(4, -6, "####....."), sketch(5, 7, "####.....")])
    == [([4, 5], 5), ([3], 2)]
}

test "a scene that would fill every hole isn't suggested while any filter shuts it out" {
  expect suggested(2, [
    sketch(1, -5, ".#"),
    sketch(2, 5, ".#"),
    locked(sketch(3, 6, "..")),
    sketch(4, 0, ".."),
    sketch(5, 31, ".."),
    sketch(6, 6, "..", pixel_cm: 301),
    sketch(7, -6, ".."),
  ]).is_empty()
}

test "nothing is suggested for a hole that only one side can show" {
  expect suggested(2, [sketch(1, -5, ".#"), sketch(2, 5, ".#"), sketch(3, 6, "..")]).is_empty()
}

type Offset = Int where -3 <= it <= 3
data Sky { days: Offset, clear: u8 }

// The model keeps a scene's eight cells as the bits of a byte, and shares no code with the rules.
fn model_count(skies: [Sky], plan: [Int]) -> Int {
  var before: u8 = 0, after: u8 = 0
  for id in plan {
    if skies[id].days < 0 { before |= skies[id].clear }
    if skies[id].days > 0 { after |= skies[id].clear }
  }

  (before & after).count_ones()
}

test "the best pair and the steps from it agree with a plain model" (skies: List<Sky>) {
  ids = List.filled_by(skies.size, id => id)
  found = survey_of(8, ids.map(id => {
    marks = List.filled_by(8, bit => if (skies[id].clear >> bit) & 1 == 1 { "." } else { "#" })
    sketch(id, skies[id].days, marks.join(""))
  }))

  most = ids.flat_map(a => ids.map(b => model_count(skies, [a, b]))).max() else 0
  pair = ranking.rank(found, []).first() else {
    expect most == 0
    return
  }

  var plan: List<Int> = [pair.before.id, pair.after.id]
  expect pair.cells == most and model_count(skies, plan) == most
  for step in suggest(found, plan) {
    expect step.plan == plan + step.scenes.map(it => it.id)
    expect step.gain == model_count(skies, step.plan) - model_count(skies, plan)

    // No scene, and no two, would gain more for each scene that's added.
    expect ids.all(
      id => step.gain
        >= (model_count(skies, plan + [id]) - model_count(skies, plan)) * step.scenes.size
    )
    for a in ids {
      expect ids.all(
        b => 2 * step.gain
          >= (model_count(skies, plan + [a, b]) - model_count(skies, plan)) * step.scenes.size
      )
    }

    // Each scene that's named is needed.
    for listing in step.scenes {
      expect model_count(skies, step.plan.filter(id => id != listing.id))
        < model_count(skies, step.plan)
    }

    plan = step.plan
  }

  expect model_count(skies, plan) == model_count(skies, ids)
}
