test "a span that runs past noon is drawn in two columns" {
  chart = Nights { year: 2027, width: 900.0 }
  midnight = calendar.month_start(2027, 3)
  expect chart.blocks(Span { from: midnight + 600, to: midnight + 780 })
    == [Block { x: 44.0, y: 244.0, height: 20.0 }, Block { x: 46.31, y: 24.0, height: 10.0 }]
}

test "the year's last minute is in the last column" (year: Year) {
  chart = Nights { year, width: 400.0 }
  expect (chart.x(calendar.whole_year(year).to - 1) + chart.column_width()).is_near(392.0, 0.01)
}

test "midwinter's night is longer than midsummer's" {
  outline = Nights { year: 2027, width: 900.0 }.darkness(-1.0)
  hours = [113, 296].map(day => (outline[outline.size - 1 - day].y - outline[day].y) / 10.0)
  expect hours[0].is_near(13.7, 0.1) and hours[1].is_near(9.7, 0.1)
}
