test "a session at the bottom of a polar source's path is shown whole" {
  polar = sky.toward(0.0, -85.0)
  lowest = polar.transit(calendar.month_start(2027, 4)) + 718
  session = Span { from: lowest - 240, to: lowest + 240 }
  expect session.is_within(Day.showing(polar, session, 900.0).span())
}
