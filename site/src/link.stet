// A mission as the part of an address after its "#", so that it can be bookmarked or sent. The name
// of an open task follows it, after a dot.
import codec
import json
import ./mission { Mission }
import ./world/archive { Satellite }

pub fn write(shared: Mission, task: Str? = none) -> Text {
  choices = codec.base64_url(json.encode(shared))
  if task is some(name) { "{choices}.{name}" } else { choices }
}

// The mission needn't have a task of this name.
pub fn task_in(fragment: Str) -> Text? { fragment.cut('.').1.map(name => Text(name)) }

// Anyone can write a link, so this refuses whatever the page's own controls couldn't have made.
pub fn read(fragment: Str) -> Mission? {
  bytes = try codec.from_base64_exact(fragment.cut('.').0, codec.base64_url_safe)
  shared = try json.try_decode<Mission>(try bytes.utf8())
  is_sound = shared.corners.size >= mission.fewest_corners
    and Satellite.all.any(satellite => satellite.pixel_cm == shared.filters.max_pixel_cm)
    and Set.of(shared.picks).size == shared.picks.size
  if is_sound { shared } else { none }
}

test "a link reads back as the mission that it was written from" {
  shared = Mission {
    ..mission.example(7),
    picks: [3, 70],
    square_size: :four_km,
    villages_first: true,
  }

  expect read(write(shared)) == shared and task_in(write(shared)) is none
  with_task = write(shared, task: "D3-4")
  expect read(with_task) == shared and task_in(with_task) == "D3-4"
}

test "a link from before there were squares opens at 2 km" {
  older = "eyJzZWVkIjozOCwiY29ybmVycyI6W3sieCI6NDkwLCJ5IjoyNzJ9LHsieCI6NjI1LCJ5IjoxNzd9LHsieCI6ODI1LCJ5IjoxOTd9LHsieCI6OTEwLCJ5IjozMzd9LHsieCI6NzkwLCJ5Ijo0NzJ9LHsieCI6NTU1LCJ5Ijo0NDd9XSwiZXZlbnQiOiIyMDI2LTA5LTE0IiwiZmlsdGVycyI6eyJtYXhfcGl4ZWxfY20iOjMwMCwibWF4X2RheXNfYmVmb3JlIjo2MCwibWF4X2RheXNfYWZ0ZXIiOjMwLCJtdXN0X2FsbG93X3RyYWNpbmciOnRydWV9LCJwaWNrcyI6WzU2LDczLDc1XX0"
  expect read(older) == Mission { ..mission.example(38), picks: [56, 73, 75], square_size: :two_km }
}

test "a link from before villages could come first opens with that off" {
  older = "eyJzZWVkIjozOCwiY29ybmVycyI6W3sieCI6NDkwLCJ5IjoyNzJ9LHsieCI6NjI1LCJ5IjoxNzd9LHsieCI6ODI1LCJ5IjoxOTd9LHsieCI6OTEwLCJ5IjozMzd9LHsieCI6NzkwLCJ5Ijo0NzJ9LHsieCI6NTU1LCJ5Ijo0NDd9XSwiZXZlbnQiOiIyMDI2LTA5LTE0IiwiZmlsdGVycyI6eyJtYXhfcGl4ZWxfY20iOjMwMCwibWF4X2RheXNfYmVmb3JlIjo2MCwibWF4X2RheXNfYWZ0ZXIiOjMwLCJtdXN0X2FsbG93X3RyYWNpbmciOnRydWV9LCJwaWNrcyI6W10sInNxdWFyZV9zaXplIjoidHdvX2ttIn0"
  expect read(older) == Mission { ..mission.example(38), villages_first: false }
}

test "a damaged or doctored link is refused" {
  good = mission.example(7)
  expect read("") is none and read(write(good)[..40]) is none
  expect read(write(Mission { ..good, corners: [] })) is none
  expect read(write(Mission { ..good, picks: [3, 3] })) is none
  expect read(codec.base64_url(json.encode(good).replace("two_km", "three_km"))) is none
  for (from, to) in [("2026", "9999"), (":300", ":301"), (":60", ":0"), (`"seed":7`, `"seed":-7`)] {
    expect read(codec.base64_url(json.encode(good).replace(from, to))) is none
  }
}
