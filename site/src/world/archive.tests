test "a cell is clear only if all of it is inside the scene and out of the cloud" {
  // The scene ends partway through the fifth column, and the cloud partway through the second.
  outline = geometry.rectangle(vec2(22.0, 5.0), 46.0, 12.0, 0.0)
  (clear, covered) = mask(outline, raster.over_map(10, (x, _) => 12.0 - x))
  expect clear.list() == [2, 3] and covered == 4
}

test "an archive runs through the year, with every satellite and every kind of permission" {
  scenes = Archive(Landscape(1)).scenes
  listings = scenes.map(it => it.listing)
  expect listings.map(it => it.id) == List.filled_by(104, id => id)
  expect listings.map(it => it.taken) == listings.map(it => it.taken).sorted()
  expect listings.all(it => first_day <= it.taken <= last_day)
  expect Satellite.all.all(satellite => listings.any(it => it.pixel_cm == satellite.pixel_cm))
  expect Permission.all.all(permission => listings.any(it => it.permission == permission))
}
