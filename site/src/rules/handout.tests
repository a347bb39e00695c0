import ./scene { Filters, Scene }
import ./sketches { first_cells, locked, sketch }

// At 1 km, a square takes five cells of a strip.
fn tasks_of(cells: Int, scenes: [Scene], plan: [Int]) -> List<Task> {
  area = first_cells(cells)
  loose = Filters { ..sketches.filters, must_allow_tracing: false }
  hand_out(Survey(scenes, area, sketches.event, loose), area, plan, :one_km)
}

fn handed(cells: Int, scenes: [Scene]) -> List<Text> {
  tasks_of(cells, scenes, scenes.map(it => it.listing.id)).map(it => {
    spots = it.spots.map(spot => "{spot}").join(" ")
    "{it.name()} on {it.before.id}+{it.after.id}{if it.can_trace() { "" } else { " to look" }}: {spots}"
  })
}

test "each square goes to its own best pair, and one with no comparable ground has no task" {
  expect handed(15, [
    sketch(1, -5, "..............."),
    sketch(2, 5, "....######.####"),
    sketch(3, 6, "###..#####...##"),
  ]) == ["A1-1 on 1+2: 0 1 2 3", "A1-2 on 1+3: 4", "C1-1 on 1+3: 10 11 12"]
}

test "a later turn counts only the cells that are left" {
  expect handed(5, [
    sketch(1, -5, "....."), sketch(2, 5, "...##"), sketch(3, 6, "#...#"), sketch(4, 7, "###.."),
  ]) == ["A1-1 on 1+2: 0 1 2", "A1-2 on 1+4: 3 4"]
}

test "pairs that can be traced go first, however little they show" {
  expect handed(5, [
    sketch(1, -5, "....#"), locked(sketch(2, -4, ".....")), locked(sketch(3, 5, "....#")),
    sketch(4, 6, "#.###"), sketch(5, 7, "##.#."),
  ]) == ["A1-1 on 1+4: 1", "A1-2 on 1+5: 2", "A1-3 on 2+3 to look: 0 3", "A1-4 on 2+5 to look: 4"]
}

test "a tie goes to the sharper pair, then the closer, then by the catalog's order on each side" {
  expect handed(1, [sketch(1, -1, ".", pixel_cm: 300), sketch(2, -9, "."), sketch(3, 1, ".")])
    == ["A1-1 on 2+3: 0"]
  expect handed(1, [sketch(1, -9, ".", pixel_cm: 30), sketch(2, -1, "."), sketch(3, 1, ".")])
    == ["A1-1 on 2+3: 0"]
  expect handed(2, [
    sketch(4, 1, "#."), sketch(3, 1, ".#"), sketch(2, -1, ".#"), sketch(1, -1, "#."),
  ]) == ["A1-1 on 1+4: 1", "A1-2 on 2+3: 0"]
  expect handed(1, [sketch(1, -1, "."), sketch(3, 1, "."), sketch(2, 1, ".")]) == ["A1-1 on 1+2: 0"]
}

test "a scene that isn't in use gets no task, and there's none without a pair or without ground" {
  scenes = [sketch(1, -5, ".."), sketch(2, 5, ".."), sketch(3, 6, "#.")]
  expect tasks_of(2, scenes, [1, 3]).map(it => (it.after.id, it.spots.size)) == [(3, 1)]
  expect tasks_of(2, scenes, [2, 3]).is_empty() and tasks_of(2, scenes, []).is_empty()
  expect tasks_of(0, scenes, [1, 2]).is_empty()
}
