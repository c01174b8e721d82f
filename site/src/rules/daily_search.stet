// Finds each day's opening for a target and its calibrator, once it's settled where the days end.
import ./calendar { Minute, Span, Year, minutes_a_day }
import ./calibrators { Calibrator }
import ./instrument
import ./margins { calibrator_clearance, calibrator_limit, planning_clearance, sun_drift }
import ./openings { Opening, are_windows_in }
import ./passes { passes, sets }
import ./sky { Direction }
import ./spans { gaps_between, longest_gap, merged }
import ./target { Darkness, Target }

pub type Search {
  pub readonly source: Direction,
  pub readonly reference: Direction,
  pub readonly period: Span,
  // These are in order of time, and apart.
  busy: List<Span>,
}

pub fn Search.new(target: Target, calibrator: Calibrator, year: Year, taken: [Span]) -> Search {
  source = sky.in_year(target.position, year)
  reference = sky.in_year(calibrator.position, year)
  period = target.period(year)

  // Near the pole, a calibrator can set and rise again within one of the target's passes. Its times
  // down count as taken, so that either side can be used.
  Search { source, reference, period, busy: merged(taken + times_down(reference, period)) }
}

// The parts of the period in which a calibrator is too low.
fn times_down(reference: Direction, period: Span) -> List<Span> {
  if not sets(reference, calibrator_limit) { return [] }
  gaps_between(passes(reference, period, calibrator_limit), period)
}

// When the telescope is free and the calibrator is up, in order of time.
pub fn Search.free_times(self) -> List<Span> { gaps_between(@busy, @period) }

// An opening for each day that has one. The target has to be up throughout these days. The longest
// come first, since they waste least on setting up, and then those that peak nearest to midnight.
pub fn Search.daily_openings(self, days: [Span], darkness: Darkness) -> List<Opening> {
  claim are_windows_in(result, @period)

  var found = List<Opening>()
  for day in days {
    peak = @source.transit(day.middle())
    sun = sky.sun_at(peak)
    if @source.angle_to(sun) < planning_clearance + sun_drift { continue }
    if @reference.angle_to(sun) < calibrator_clearance + sun_drift { continue }
    span = @longest_free_time(day, darkness) else continue
    length = min(span.minutes(), instrument.longest_session)
    found.push(Opening { span: span.part_near(peak, length), peak })
  }

  found.sorted_by(opening => (-opening.span.minutes(), minutes_from_midnight(opening.peak)))
}

// It's none if that's too short to be used.
pub fn Search.longest_free_time(self, day: Span, darkness: Darkness) -> Span? {
  span = try longest_gap(@busy, dark_parts(day.overlap(@period), darkness))
  if span.minutes() < instrument.shortest_window { none } else { span }
}

// A long pass can catch the end of one night and the start of the next.
fn dark_parts(span: Span, darkness: Darkness) -> List<Span> {
  claim every part in result { part.is_within(span) }

  sun_below = darkness.sun_below else return [span]
  noon = calendar.noon_before(span.from)
  [noon, noon + minutes_a_day].map(day => span.overlap(sky.night_after(day, sun_below)))
}

fn minutes_from_midnight(minute: Minute) -> Int {
  ((minute + 720).floor_mod(minutes_a_day) - 720).abs()
}
