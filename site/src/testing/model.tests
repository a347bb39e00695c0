// A slow, plain version of the page's sums, for its tests to compare with. It takes the generated
// villages and year of scenes, and the outline's cells, as given, and shares no other code with the
// program.
import time { Date }
import ../mission { Mission }
import ../rules/area { Area }
import ../rules/scene { Scene }
import ../world/archive { Archive }
import ../world/landscape { Landscape, Village }

pub data Model {
  asked: Mission,
  cells: List<Int>,
  village_cells: List<Int>,
  scenes: List<Scene>,
  covered: List<Int>,
  before: List<Int>,
  after: List<Int>,
}

pub fn opening() -> Mission { mission.example(mission.first_seed) }

// The opening example, once these scenes have been added to its best pair.
pub fn after_adding(names: [Str]) -> Mission {
  known = Model(opening())
  Mission { ..opening(), picks: known.in_use() + names.map(name => known.id_of(name)) }
}

pub fn Model.new(asked: Mission) -> Model { from_archive(Archive(Landscape(asked.seed)), asked) }

// An archive is slow to generate, so a long test keeps one.
pub fn from_archive(passes: Archive, asked: Mission) -> Model {
  var scenes = archive.unmoved_scenes(passes)
  for edit found in scenes {
    found.listing.taken = nearest_repeat(found.listing.taken, asked.event)
  }

  var before = List<Int>(), after = List<Int>()
  for id, found in scenes {
    if found.listing.pixel_cm > asked.filters.max_pixel_cm { continue }
    if asked.filters.must_allow_tracing and found.listing.permission == :view_only { continue }
    days = time.days_between(asked.event, found.listing.taken)
    if 1 <= -days <= asked.filters.max_days_before { before.push(id) }
    if 1 <= days <= asked.filters.max_days_after { after.push(id) }
  }

  cells = Area(asked.corners).cells.map(cell => Int(cell))
  Model {
    asked,
    covered: passes.captures.map(it => it.covered),
    village_cells: village_ground(landscape.villages_of(asked.seed), cells),
    cells,
    scenes,
    before,
    after,
  }
}

// Only the area's own cells count, even of a village that reaches beyond it.
fn village_ground(villages: [Village], cells: [Int]) -> List<Int> {
  mine = villages.filter(it => cells.any(cell => {
    (east, south) = from_middle(cell, it)
    -5.0 <= east < 5.0 and -5.0 <= south < 5.0
  }))

  cells.filter(cell => mine.any(it => {
    (east, south) = from_middle(cell, it)
    east * east + south * south <= it.radius * it.radius
  }))
}

fn from_middle(cell: Int, village: Village) -> (F64, F64) {
  (village.position.x - F64(cell % 120 * 10 + 5), village.position.y - F64(cell / 120 * 10 + 5))
}

// Tries every repeat of a pass, from well before the year 2000 to well after 2099.
fn nearest_repeat(taken: Date, event: Date) -> Date {
  repeats = List.filled_by(120, n => n - 35).filter_map(n => taken.plus_days(365 * n))
  repeats.min_by(day => time.days_between(event, day).abs()) else panic("there are repeats")
}

pub fn Model.name(self, id: Int) -> Text { @scenes[id].listing.name }

// How a usable scene is introduced, as in "after: Heron 174 Sep 16 · 50 cm".
pub fn Model.line(self, id: Int) -> Text {
  "{@side(id)}: {@name(id)} {@month_and_day(id)} · {@sharpness(id)}"
}

pub fn Model.side(self, id: Int) -> Text {
  if @before.has(id) { return "before" }
  if @after.has(id) { "after" } else { panic("{@name(id)} doesn't pass the filters") }
}

pub fn Model.month_and_day(self, id: Int) -> Text {
  taken = @scenes[id].listing.taken
  "{time.month_names[taken.month - 1][..3]} {taken.day}"
}

pub fn Model.sharpness(self, id: Int) -> Text {
  match @scenes[id].listing.pixel_cm {
    30 => "30 cm"
    50 => "50 cm"
    150 => "1.5 m"
    300 => "3 m"
    1000 => "10 m"
    else => panic("no satellite has that sharpness")
  }
}

pub fn Model.permission(self, id: Int) -> Text {
  match @scenes[id].listing.permission {
    :open => "Open license"
    :relief => "Free for relief"
    :view_only => "No tracing"
  }
}

fn Model.days(self, id: Int) -> Int { time.days_between(@asked.event, @scenes[id].listing.taken) }

// As in "Sep 16, 2026".
pub fn Model.date(self, id: Int) -> Text {
  "{@month_and_day(id)}, {@scenes[id].listing.taken.year}"
}

pub fn Model.timing(self, id: Int) -> Text {
  match @days(id) {
    0 => "on the day"
    1 => "1 day after"
    -1 => "1 day before"
    else => if @days(id) < 0 { "{-@days(id)} days before" } else { "{@days(id)} days after" }
  }
}

pub fn Model.status(self, id: Int, in_use: [Int]) -> Text {
  if @before.has(id) or @after.has(id) {
    return if in_use.has(id) { "In use" } else { "Usable" }
  }

  if @days(id) == 0 { return "Taken on the day" }
  if -@days(id) > @asked.filters.max_days_before { return "Too old" }
  if @days(id) > @asked.filters.max_days_after { return "Too late" }
  if @scenes[id].listing.pixel_cm > @asked.filters.max_pixel_cm {
    "Too coarse"
  } else {
    "Can't be traced"
  }
}

pub fn Model.sees(self, ids: [Int], cell: Int) -> Bool {
  ids.any(id => @scenes[id].clear.has(cell))
}

pub fn Model.cells_seen(self, ids: [Int], before: Bool, after: Bool) -> List<Int> {
  (earlier, later) = (ids.filter(id => @before.has(id)), ids.filter(id => @after.has(id)))
  @cells.filter(cell => @sees(earlier, cell) == before and @sees(later, cell) == after)
}

pub fn Model.comparable(self, ids: [Int]) -> Int { @cells_seen(ids, true, true).size }

pub fn Model.shown_by(self, id: Int) -> Int { @cells.count(cell => @sees([id], cell)) }

pub fn Model.listed_percent(self, id: Int) -> Int {
  @scenes[id].clear.list().size * 100 / @covered[id]
}

pub fn Model.id_of(self, name: Str) -> Int {
  @scenes.find_where(it => it.listing.name == name) else panic("no scene has that name")
}

pub fn Model.pairs(self) -> List<List<Int>> {
  var found = List<List<Int>>()
  for earlier in @before {
    for later in @after { found.push([earlier, later]) }
  }

  found.filter(ids => @comparable(ids) > 0).sorted_by(ids => {
    (a, b) = (@scenes[ids[0]].listing, @scenes[ids[1]].listing)
    houses = if @asked.villages_first { @shown_in_both(ids, @village_cells).size } else { 0 }
    (-houses, -@comparable(ids), max(a.pixel_cm, b.pixel_cm), time.days_between(a.taken, b.taken))
  })
}

pub fn Model.in_use(self) -> List<Int> {
  earlier = @asked.picks.filter(id => @before.has(id))
  later = @asked.picks.filter(id => @after.has(id))
  if @before.is_empty() or @after.is_empty() { return [] }
  match (earlier.size, later.size) {
    (0, 0) => @pairs().first() else []
    (0, _) => [@stand_in(@before, later)] + later
    (_, 0) => earlier + [@stand_in(@after, earlier)]
    else => earlier + later
  }
}

// Sorts are stable, so the last of these matters most.
fn Model.stand_in(self, candidates: [Int], chosen: [Int]) -> Int {
  candidates
    .sorted_by(id => @days(id).abs())
    .sorted_by(id => @scenes[id].listing.pixel_cm)
    .sorted_by(id => -@comparable(chosen + [id]))[0]
}

pub data ModelTask { square: Text, name: Text, before: Int, after: Int, cells: List<Int> }

pub fn Model.can_trace(self, ids: [Int]) -> Bool { ids.all(id => @permission(id) != "No tracing") }

pub fn Model.tasks(self) -> List<ModelTask> {
  used = @in_use()
  var pairs = List<List<Int>>()
  for earlier in @before.filter(id => used.has(id)) {
    for later in @after.filter(id => used.has(id)) { pairs.push([earlier, later]) }
  }

  // Sorts are stable, and the pairs began in the catalog's order.
  pairs.sort_by(ids => @days(ids[1]) - @days(ids[0]))
  pairs.sort_by(ids => max(@scenes[ids[0]].listing.pixel_cm, @scenes[ids[1]].listing.pixel_cm))
  across = match @asked.square_size {
    :one_km => 5
    :two_km => 10
    :four_km => 20
  }

  comparable = @cells_seen(used, true, true)
  var found = List<ModelTask>()
  for row in 0..80 / across {
    band = comparable.filter(cell => row * across <= cell / 120 < (row + 1) * across)
    for column in 0..120 / across {
      square = "{"ABCDEFGHIJKLMNOPQRSTUVWX"[column..column + 1]}{row + 1}"
      inside = band.filter(cell => column * across <= cell % 120 < (column + 1) * across)
      found += @tasks_in(square, inside, pairs)
    }
  }

  found
}

fn Model.tasks_in(self, square: Str, cells: [Int], pairs: [List<Int>]) -> List<ModelTask> {
  var found = List<ModelTask>(), left: List<Int> = copy cells
  for group in [pairs.filter(ids => @can_trace(ids)), pairs.filter(ids => not @can_trace(ids))] {
    loop {
      ids = group.sorted_by(it => -@shown_in_both(it, left).size).first() else break
      taken = @shown_in_both(ids, left)
      if taken.is_empty() { break }
      name = "{square}-{found.size + 1}"
      found.push(ModelTask { square, name, before: ids[0], after: ids[1], cells: taken })
      left.retain(cell => not taken.has(cell))
    }
  }

  found
}

fn Model.shown_in_both(self, ids: [Int], cells: [Int]) -> List<Int> {
  cells.filter(cell => ids.all(id => @scenes[id].clear.has(cell)))
}

pub fn Model.percent(self, cells: Int) -> Text { share(cells, @cells.size) }

// As in "Villages 84%".
pub fn Model.village_share(self, pair: [Int]) -> Text? {
  if @village_cells.is_empty() { return none }
  "Villages {share(@shown_in_both(pair, @village_cells).size, @village_cells.size)}"
}

fn share(part: Int, whole: Int) -> Text {
  if 0 < part * 100 < whole { "<1%" } else { "{part * 100 / whole}%" }
}

pub fn square_km(cells: Int) -> Text { "{(F64(cells) * 0.2 * 0.2).to_fixed(2)} km²" }
