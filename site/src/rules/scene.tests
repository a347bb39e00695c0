import ./sketches { event, filters, listing, locked, sketch }

test "a scene from the day of the event is on neither side" {
  expect listing(1, -1).judge(event, filters) == :usable(:before)
  expect listing(1, 0).judge(event, filters) == :excluded(:same_day)
  expect listing(1, 1).judge(event, filters) == :usable(:after)
}

test "a scene's side follows its date, however far off, and the day itself goes with after" {
  expect [-400, -1, 0, 1, 400].map(days => listing(1, days).side(event))
    == [:before, :before, :after, :after, :after]
}

test "each limit lets in a scene that just meets it" {
  expect listing(1, -90).judge(event, filters) == :usable(:before)
  expect listing(1, -91).judge(event, filters) == :excluded(:too_old)
  expect listing(1, 30).judge(event, filters) == :usable(:after)
  expect listing(1, 31).judge(event, filters) == :excluded(:too_late)
  expect listing(1, 5, pixel_cm: 300).judge(event, filters) == :usable(:after)
  expect listing(1, 5, pixel_cm: 301).judge(event, filters) == :excluded(:too_coarse)
}

test "a scene that can't be traced is only used when tracing isn't needed" {
  forbidden = locked(sketch(1, 5, ".")).listing
  expect forbidden.judge(event, filters) == :excluded(:no_tracing)
  expect forbidden.judge(event, Filters { ..filters, must_allow_tracing: false }) == :usable(:after)
}

test "the ends of the calendar are judged like any other day" {
  expect listing(1, 0).judge(Date { year: 9999, month: 12, day: 31 }, filters)
    == :excluded(:too_old)
  expect listing(1, 0).judge(Date { year: 1, month: 1, day: 1 }, filters) == :excluded(:too_late)
}
