// Time at the telescope. South Africa is two hours ahead of UTC, and never changes its clocks.
import time

// Minutes since the midnight that began the year 2000 in South Africa.
pub type Minute = Int

pub const minutes_a_day = 1440

pub const first_year = 2020
pub const last_year = 2050

// An observing year runs from 1 March, so that it holds four whole seasons.
pub type Year = Int where first_year <= it <= last_year

pub table Season | label: Str | months: Str | first_month: Int {
  autumn         | "Autumn"   | "Mar–May"   | 3
  winter         | "Winter"   | "Jun–Aug"   | 6
  spring         | "Spring"   | "Sep–Nov"   | 9
  summer         | "Summer"   | "Dec–Feb"   | 12
}

pub data Span { from: Minute, to: Minute }

// This isn't positive if the span is empty.
pub fn Span.minutes(self) -> Int { @to - @from }

pub fn Span.middle(self) -> Minute { (@from + @to) / 2 }

pub fn Span.overlap(self, other: Span) -> Span {
  Span { from: max(@from, other.from), to: min(@to, other.to) }
}

pub fn Span.is_within(self, other: Span) -> Bool { other.from <= @from and @to <= other.to }
pub fn Span.is_apart_from(self, other: Span) -> Bool { @to <= other.from or other.to <= @from }

// Those that overlap this one. They have to be in order and apart, since there may be some for
// every day, and these are found without going through them all.
pub fn Span.reached_by(self, others: [Span]) -> [Span] {
  later = others[others.partition_point(other => other.to <= @from)..]
  later[..later.partition_point(other => other.from < @to)]
}

// The span of this length that lies within this one, with its middle as near to `best` as can be.
pub fn Span.part_near(self, best: Minute, minutes: Int) -> Span {
  require 0 <= minutes <= @minutes()
  claim result.is_within(self) and result.minutes() == minutes

  from = (best - minutes / 2).clamp(@from, @to - minutes)
  Span { from, to: from + minutes }
}

const epoch = time.Date { year: 2000, month: 1, day: 1 }

// Months past the twelfth run on into the next year.
pub fn month_start(year: Year, month: Int) -> Minute {
  first = epoch.plus_months((year - 2000) * 12 + month - 1) else panic("the month is in range")
  time.days_between(epoch, first) * minutes_a_day
}

// The next observing year that hasn't begun.
pub fn next_year(now: Moment) -> Year {
  today = time.date(now + 2h)  // This is the date in South Africa.
  (if today.month < 3 { today.year } else { today.year + 1 }).clamp(first_year, last_year)
}

pub fn whole_year(year: Year) -> Span {
  Span { from: month_start(year, 3), to: month_start(year, 15) }
}

pub fn Season.of_year(self, year: Year) -> Span {
  Span { from: month_start(year, @first_month), to: month_start(year, @first_month + 3) }
}

pub fn date_at(minute: Minute) -> time.Date {
  epoch.plus_days(minute.floor_div(minutes_a_day)) else panic("the day is in range")
}

pub fn season_at(minute: Minute) -> Season {
  match date_at(minute).month {
    3..=5 => :autumn
    6..=8 => :winter
    9..=11 => :spring
    else => :summer
  }
}

// The noon before this minute, which begins the night that it belongs to.
pub fn noon_before(minute: Minute) -> Minute { minute - (minute - 720).floor_mod(minutes_a_day) }

// Each day that reaches into the period, from noon to noon. The period starts at a midnight.
pub fn noon_to_noon(period: Span) -> List<Span> {
  first_noon = noon_before(period.from)
  List.filled_by(period.minutes() / minutes_a_day + 1, day => {
    noon = first_noon + day * minutes_a_day
    Span { from: noon, to: noon + minutes_a_day }
  })
}

pub fn clock_text(minute: Minute) -> Text {
  of_day = minute.floor_mod(minutes_a_day)
  "{(of_day / 60).zero_pad(2)}:{(of_day % 60).zero_pad(2)}"
}

pub fn Span.clock_text(self) -> Text { "{clock_text(@from)}–{clock_text(@to)}" }

pub fn month_text(minute: Minute) -> Text {
  names = ["Jan", "Feb", "Mar", "Apr", "May", "Jun", "Jul", "Aug", "Sep", "Oct", "Nov", "Dec"]
  names[date_at(minute).month - 1]
}

pub fn date_text(minute: Minute) -> Text {
  date = date_at(minute)
  "{date.day} {month_text(minute)} {date.year}"
}

pub fn year_text(year: Year) -> Text { "March {year} to February {year + 1}" }

// Lengths are never rounded to tenths of an hour, so the ones that are shown always add up.
pub fn length_text(minutes: Int) -> Text {
  if minutes < 60 { return "{minutes} min" }
  hours = (minutes / 60).with_commas()
  if minutes % 60 == 0 { "{hours} h" } else { "{hours} h {minutes % 60} min" }
}
