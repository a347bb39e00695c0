import ../mission { EventDate }
import ../rules/sketches

// The scenes with the dates that they were generated with, which only a test may see.
pub fn unmoved_scenes(passes: Archive) -> List<Scene> { passes.scenes }

test "a cell is clear only if all of it is inside the scene and out of the cloud" {
  // The scene ends partway through the fifth column, and the cloud partway through the second.
  outline = geometry.rectangle(vec2(22.0, 5.0), 46.0, 12.0, 0.0)
  (clear, covered) = mask(outline, raster.over_map(10, (x, _) => 12.0 - x))
  expect clear.list() == [2, 3] and covered == 4
}

test "a wisp of cloud on one corner hides all four cells that meet there" {
  outline = geometry.rectangle(vec2(20.0, 20.0), 42.0, 42.0, 0.0)
  wisp = raster.over_map(10, (x, y) => if x == 20.0 and y == 10.0 { 0.01 } else { -1.0 })
  (clear, covered) = mask(outline, wisp)
  expect clear.list() == [0, 3, 120, 123, 240, 241, 242, 243, 360, 361, 362, 363] and covered == 16
}

// This measures along two sides of the rectangle, and so shares nothing with geometry.holds.
fn is_within(corners: [Position], x: F64, y: F64) -> Bool {
  [corners[1], corners[3]].all(end => {
    (side, point) = (end - corners[0], vec2(x, y) - corners[0])
    0.0 <= side.x * point.x + side.y * point.y <= side.x * side.x + side.y * side.y
  })
}

test "a generated scene's mask agrees with the outline and the clouds that are painted for it" {
  set_time_limit(2m)
  passes = Archive(Landscape(38))
  for id in 0..104 by 5 {
    capture = passes.captures[id]
    var clear = List<Size>(), covered = 0
    for cell in 0..9600 {
      (x, y) = (F64(cell % 120 * 10), F64(cell / 120 * 10))
      corners = [vec2(x, y), vec2(x + 10.0, y), vec2(x, y + 10.0), vec2(x + 10.0, y + 10.0)]
      if not corners.all(it => is_within(capture.outline, it.x, it.y)) { continue }
      covered += 1
      if corners.all(it => capture.clouds.sample(it.x, it.y) <= 0.0) { clear.push(cell) }
    }

    expect passes.scenes[id].clear.list() == clear and capture.covered == covered
  }
}

test "an archive runs through the year, with every satellite and every kind of permission" {
  scenes = Archive(Landscape(1)).scenes
  listings = scenes.map(it => it.listing)
  expect listings.map(it => it.id) == List.filled_by(104, id => id)
  expect listings.map(it => it.taken) == listings.map(it => it.taken).sorted()
  expect listings.all(it => it.taken.year == 2026)
  expect Satellite.all.all(satellite => listings.any(it => it.pixel_cm == satellite.pixel_cm))
  expect Permission.all.all(permission => listings.any(it => it.permission == permission))
}

test "any date has scenes on both sides, and moving it a little moves no scene near it" {
  passes = Archive(Landscape(1))
  event = Date { year: 2031, month: 1, day: 1 }
  scenes = passes.scenes_around(event)
  days = scenes.map(it => it.listing.days_from(event))
  expect days.all(it => it.abs() <= 182)
    and days.count(it => it < 0) > 50
    and days.count(it => it > 0) > 50
  for id, moved in passes.scenes_around(Date { year: 2030, month: 12, day: 20 }) {
    expect days[id].abs() > 170 or moved.listing == scenes[id].listing
  }
}

// Where a scene that was generated for the day `taken` ends up.
fn moved_date(taken: Str, event: Str) -> Text {
  var scene = sketches.sketch(0, 0, "")
  scene.listing.taken = Date.parse(taken) else panic("that's no date")
  capture = Capture { outline: [], clouds: raster.over_map(400, (_, _) => 0.0), covered: 1 }
  passes = Archive { scenes: [scene], captures: [capture] }
  "{passes.scenes_around(Date.parse(event) else panic("that's no date"))[0].listing.taken}"
}

// Each leap day between the two years slips a scene by one day of the calendar.
test moved_date {
  // These are the last day that stays and the first that moves, on each side.
  "2026-01-01", "2026-07-02" => "2026-01-01"
  "2026-01-01", "2026-07-03" => "2027-01-01"
  "2026-12-31", "2026-07-02" => "2026-12-31"
  "2026-12-31", "2026-07-01" => "2025-12-31"
  // A leap day can be the disaster's day, and a scene's.
  "2026-02-28", "2028-02-29" => "2028-02-28"
  "2026-03-01", "2028-02-29" => "2028-02-29"
  "2026-03-02", "2028-02-29" => "2028-03-01"
  "2026-02-28", "2024-02-29" => "2024-02-29"
  "2026-02-22", "2000-02-29" => "2000-02-29"
  // At the ends of the range, scenes fall outside it. The year 2100 has no leap day.
  "2026-12-24", "2000-01-01" => "1999-12-31"
  "2026-01-01", "2000-01-01" => "2000-01-08"
  "2026-01-19", "2099-12-31" => "2100-01-01"
  "2026-03-19", "2099-12-31" => "2100-03-01"
}

test "a date that can be entered has a month's scenes on each side" (event: EventDate) {
  days =
    Archive(Landscape(1)).scenes_around(event).map(it => time.days_between(event, it.listing.taken))
  expect days.count(it => -30 <= it < 0) >= 7 and days.count(it => 0 < it <= 30) >= 7
}
