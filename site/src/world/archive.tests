test "a cell is clear only if all of it is inside the scene and out of the cloud" {
  // The scene ends partway through the fifth column, and the cloud partway through the second.
  outline = geometry.rectangle(vec2(22.0, 5.0), 46.0, 12.0, 0.0)
  (clear, covered) = mask(outline, raster.over_map(10, (x, _) => 12.0 - x))
  expect clear.list() == [2, 3] and covered == 4
}

test "an archive runs through the year, with every satellite and every kind of permission" {
  scenes = Archive(Landscape(1)).scenes
  listings = scenes.map(it => it.listing)
  expect listings.map(it => it.id) == List.filled_by(104, id => id)
  expect listings.map(it => it.taken) == listings.map(it => it.taken).sorted()
  expect listings.all(it => it.taken.year == 2026)
  expect Satellite.all.all(satellite => listings.any(it => it.pixel_cm == satellite.pixel_cm))
  expect Permission.all.all(permission => listings.any(it => it.permission == permission))
}

test "any date has scenes on both sides, and moving it a little moves no scene near it" {
  passes = Archive(Landscape(1))
  event = Date { year: 2031, month: 1, day: 1 }
  scenes = passes.scenes_around(event)
  days = scenes.map(it => it.listing.days_from(event))
  expect days.all(it => it.abs() <= 182)
    and days.count(it => it < 0) > 50
    and days.count(it => it > 0) > 50
  for id, moved in passes.scenes_around(Date { year: 2030, month: 12, day: 20 }) {
    expect days[id].abs() > 170 or moved.listing == scenes[id].listing
  }
}
