test "an observing year runs from March to February, with its leap day" {
  expect date_text(whole_year(2027).from) == "1 Mar 2027"
  expect date_text(whole_year(2027).to - 1) == "29 Feb 2028"
  expect whole_year(2027).minutes() == 366 * 1440
  expect whole_year(2028).minutes() == 365 * 1440
}

test "the seasons are the southern ones, and fill the year" (year: Year, season: Season) {
  span = season.of_year(year)
  expect season_at(span.from) == season and season_at(span.to - 1) == season
  expect season_at(span.from - 1) != season and season_at(span.to) != season
  expect span.is_within(whole_year(year))
  expect season_at(month_start(year, 7)) == :winter
}

// The claims on seasons rest on date_at, so here it's set beside the clock's own dates.
test "a date changes at midnight in South Africa, which is 22:00 UTC" {
  midnight = time.parse("1999-12-31T22:00:00Z") else panic("it's a time")
  for day in 7000..19_000 {
    for minute in [day * 1440, day * 1440 + 1439] {
      expect date_at(minute) == time.date(midnight + 1m * minute + 2h)
    }
  }
}

test "a night runs from noon to noon" {
  midnight = month_start(2027, 6)
  expect noon_before(midnight + 719) == midnight - 720
  expect noon_before(midnight + 720) == midnight + 720
  expect clock_text(midnight - 55) == "23:05"
}

expect [0, 59, 60, 61, 60_001].map(length_text)
  == ["0 min", "59 min", "1 h", "1 h 1 min", "1,000 h 1 min"]

test "a new proposal is for the next observing year that hasn't begun" {
  expect ["2027-02-28", "2027-03-01", "2099-01-01"].map(
    day => next_year((time.Date.parse(day) else panic("it's a date")).start_of_day())
  ) == [2027, 2028, 2050]
}

test "a year has begun once it's March in South Africa" {
  expect next_year(time.parse("2027-03-01T00:30:00+02:00") else panic("it's a time")) == 2028
}

type Offset = Int where -200 <= it <= 200

test "the next year changes at the very minute that a year begins" (year: Year, offset: Offset) {
  midnight = time.parse("1999-12-31T22:00:00Z") else panic("it's a time")
  next = next_year(midnight + 1m * (whole_year(year).from + offset))
  expect next == if offset < 0 { year } else { min(year + 1, 2050) }
}
