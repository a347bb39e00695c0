// The mission that's open, and what follows from it. Views change it by the functions here.
//
// Each of those makes one step to undo, unless its name ends in `_mid_gesture`. A drag, or the
// typing of a date, makes many such changes, and `end_gesture` then makes them one step.
import router
import extra/undo { History }
import ./entries { Entry }
import ./link
import ./mission { EventDate, Mission }
import ./rules/area { Area }
import ./rules/coverage
import ./rules/grid { Cell, Point }
import ./rules/handout { Task }
import ./rules/plan
import ./rules/ranking
import ./rules/scene { Filters }
import ./rules/singles
import ./rules/squares { SquareSize }
import ./rules/suggestions
import ./rules/survey { Survey }
import ./rules/villages
import ./world/archive { Archive }
import ./world/landscape { Landscape, Seed }

const first_mission = mission.example(mission.first_seed)

// What the page shows when it's loaded with this after its address's "#".
pub fn opened_by(fragment: Str) -> Mission { link.read(fragment) else first_mission }

pub var current: Mission = opened_by(router.fragment())

// The mission as it was before the gesture that's under way, if there is one.
var settled: Mission = @current
var history = History<Mission>.new()

pub live can_undo = @history.can_undo() or @current != @settled
pub live can_redo = @history.can_redo() and @current == @settled

// What the map shows: all the scenes in use, the bare ground to draw an outline on, one scene by
// itself, or one task.
pub type Subject = comparison | drawing | scene(id: Int) | task(Task)
pub var subject = Subject.comparison

// Each part has a live value of its own, so that moving a corner doesn't remake the landscape.
pub live seed = @current.seed
pub live corners = @current.corners
pub live event = @current.event
pub live filters = @current.filters
pub live square_size = @current.square_size
pub live villages_first = @current.villages_first
live picks = @current.picks

pub live valley = Landscape(@seed)
pub live archive = Archive(@valley)
pub live scenes = @archive.scenes_around(@event)
pub live region = Area(@corners)
pub live survey = Survey(@scenes, @region, @event, @filters)

live footprints = @valley.villages.map(village => village.footprint())
pub live village_spots = villages.spots_in(@region, @footprints)

live clear_cells = singles.count_clear(@scenes, @region)
pub live ranked_ids = singles.rank(@clear_cells)

pub live listed = @scenes.map(it => {
  id = it.listing.id
  Entry(it, @archive.captures[id], @clear_cells[id], @event, @filters)
})

pub live pairs = ranking.best_first(@survey, @village_spots, @villages_first)

// The ids of the scenes in use. On each side, the first is from the chosen pair, or stands in.
pub live in_use = plan.resolve(@survey, @picks, @pairs.first(), @event)
pub live used_before = @in_use.filter(id => plan.lists(@survey.before, id))
pub live used_after = @in_use.filter(id => plan.lists(@survey.after, id))
pub live grounds = coverage.cover(@survey, @in_use)
pub live comparable = coverage.count_comparable(@survey, @in_use)
pub live steps = suggestions.suggest(@survey, @in_use)
pub live tasks = handout.hand_out(@survey, @region, @in_use, @square_size)
pub live task_squares = @tasks.filter(it => it.number == 1).map(it => it.square)

// The rules' proofs stop where their answers are put together here, so each page test checks that.
tested claim every id in @in_use { @listed[id].is_usable() }

tested claim @in_use.is_empty() or every id, entry in @listed {
  if @picks.has(id) and entry.is_usable() { @in_use.has(id) }
}

tested claim @tasks.sum(it => it.spots.size) == @comparable

tested claim if @subject is :task(open) { @tasks.has(open) }

pub fn task_named(name: Str) -> Task? { @tasks.first_where(it => it.name() == name) }

pub fn cells_of(task: Task) -> List<Cell> { task.spots.map(spot => @region.cells[spot]) }

// This changes no choice, and is no step to undo.
pub fn show(next: Subject) { @subject = next }

// A change closes the open task, which may no longer be one of the tasks.
fn change_mid_gesture(next: Mission) {
  if next != @current and @subject is :task(_) { show(:comparison) }
  @current = next
}

fn change(next: Mission) {
  change_mid_gesture(next)
  end_gesture()
}

pub fn set_event_mid_gesture(day: EventDate) {
  change_mid_gesture(Mission { ..@current, event: day })
}

pub fn set_filters_mid_gesture(chosen: Filters) {
  change_mid_gesture(Mission { ..@current, filters: chosen })
}

pub fn set_corners_mid_gesture(outline: [Point]) {
  change_mid_gesture(Mission { ..@current, corners: outline })
}

pub fn set_filters(chosen: Filters) { change(Mission { ..@current, filters: chosen }) }

pub fn set_corners(outline: [Point]) { change(Mission { ..@current, corners: outline }) }

pub fn set_square_size(size: SquareSize) { change(Mission { ..@current, square_size: size }) }

pub fn set_villages_first(is_on: Bool) { change(Mission { ..@current, villages_first: is_on }) }

// The map goes back to the comparison to show what's been picked, unless that would stop a drawing.
pub fn pick(ids: [Int]) {
  change(Mission { ..@current, picks: ids })
  if @subject != :drawing { show(:comparison) }
}

// Adds to the scenes in use, or removes some.
pub fn revise(wanted: [Int]) { pick(plan.revise(@survey, @picks, wanted)) }

// Scenes that were picked for one area say nothing about another.
pub fn start_area(outline: [Point]) {
  set_corners_mid_gesture(outline)
  pick([])
}

pub fn open(opened: Mission) {
  end_gesture()
  change(opened)
  show(:comparison)
}

// The date, the filters, the size of the squares and whether villages come first stay as they are.
pub fn move_to_new_landscape() {
  fresh = mission.example(Seed(1 + Random.below(landscape.last_seed)))
  open(Mission {
    ..fresh,
    event: @event,
    filters: @filters,
    square_size: @square_size,
    villages_first: @villages_first,
  })
}

// All of the gesture's changes become one step to undo.
pub fn end_gesture() {
  if @current == @settled { return }
  @history.record(@settled)
  @settled = @current
}

pub fn cancel_gesture() { change_mid_gesture(@settled) }

pub fn undo() {
  end_gesture()
  @history.undo(edit @settled)
  change(@settled)
}

pub fn redo() {
  end_gesture()
  @history.redo(edit @settled)
  change(@settled)
}
