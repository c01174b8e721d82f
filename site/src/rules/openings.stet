// Estimates when a target could be observed, from the times of rising, setting, dusk and dawn.
// These are only suggestions. booking.stet goes over each one that it uses, minute by minute.
import ./calendar { Minute, Span, Year, minutes_a_day }
import ./calibrators { Calibrator }
import ./day_ends
import ./division { room_in }
import ./instrument
import ./session { Rhythm, rhythm_for }
import ./sky { Direction }
import ./target { Darkness, Target }

// Sessions keep a tenth of a degree in hand. That's several times the error of sky.stet.
pub const margin = 0.1
pub const planning_limit = instrument.elevation_limit + margin
pub const planning_clearance = instrument.sun_clearance + margin

// A calibrator needs more, since it may not be just where it's listed.
pub const calibrator_limit = planning_limit + calibrators.position_error
pub const calibrator_clearance = planning_clearance + calibrators.position_error

// The Sun moves this far at most between a target's peak and either end of its pass.
const sun_drift = 0.5

const sidereal_day = 1436

// `peak` is when the target is highest, which needn't be within the span.
pub data Opening { span: Span, peak: Minute }

// About one opening a day at most, with the best first. A long one is best, since
// it wastes least on setting up. Of equally long ones, the best peaks nearest to midnight.
pub fn find(target: Target, calibrator: Calibrator, year: Year, taken: [Span]) -> List<Opening> {
  claim are_windows_in(result, target.period(year))

  source = sky.in_year(target.position, year)
  reference = sky.in_year(calibrator.position, year)
  period = target.period(year)

  // Near the pole, a calibrator can set and rise again within one of the target's passes. Its times
  // down count as taken, so that either side can be used.
  search = Search { source, reference, period, busy: merged(taken + times_down(reference, period)) }
  match (sets(source, planning_limit), sets(reference, calibrator_limit)) {
    (true, _) => search.in_each(passes(source, period, planning_limit), target.darkness)
    (false, true) => search.in_each(passes(reference, period, calibrator_limit), target.darkness)

    // These have no setting to end a day, and noon is where a cut loses no darkness.
    (false, false) if target.darkness != :any_time => search.in_each(days(period), target.darkness)
    (false, false) => search.round_the_clock(rhythm_for(target, calibrator))
  }
}

spec fn are_windows_in(found: [Opening], period: Span) -> Bool {
  every opening in found {
    instrument.shortest_window <= opening.span.minutes() <= instrument.longest_session
      and opening.span.is_within(period)
  }
}

// `busy` is in order of time, and its spans are apart.
data Search { source: Direction, reference: Direction, period: Span, busy: List<Span> }

// The longest free time of each stretch, with the best first. The target is up in them all.
fn Search.in_each(self, stretches: [Span], darkness: Darkness) -> List<Opening> {
  claim are_windows_in(result, @period)

  var found = List<Opening>()
  for up in stretches {
    peak = @source.transit(up.middle())
    sun = sky.sun_at(peak)
    if @source.angle_to(sun) < planning_clearance + sun_drift { continue }
    if @reference.angle_to(sun) < calibrator_clearance + sun_drift { continue }
    span = @window_in(up, darkness) else continue
    length = min(span.minutes(), instrument.longest_session)
    found.push(Opening { span: span.part_near(peak, length), peak })
  }

  found.sorted_by(opening => (-opening.span.minutes(), minutes_from_midnight(opening.peak)))
}

fn Search.window_in(self, up: Span, darkness: Darkness) -> Span? {
  span = try longest_free(dark_parts(up.overlap(@period), darkness), up.reached_by(@busy))
  if span.minutes() < instrument.shortest_window { none } else { span }
}

// This is for sources that never set, by day or night. A day ends at about the target's lowest.
fn Search.round_the_clock(self, rhythm: Rhythm) -> List<Opening> {
  claim are_windows_in(result, @period)

  var found = @whole_in_each(passes(@source, @period, planning_limit), rhythm)

  // One such day can have the free times of two nights. Then days have to end at about noon, or it
  // would gain room by asking for darkness.
  if room_in(found, rhythm) < room_in(@in_each(days(@period), :sun_down), rhythm) {
    found = @whole_in_each(days(@period), rhythm)
  }

  // Of equally long ones, those that take in the target's lowest are the worst.
  found.sorted_by(
    it => (-it.span.minutes(), not it.span.is_within(@source.pass(it.peak, planning_limit)))
  )
}

fn Search.whole_in_each(self, usual: [Span], rhythm: Rhythm) -> List<Opening> {
  stretches = day_ends.moved(usual, gaps_between(@busy, @period), rhythm, day => {
    min(@window_in(day, :any_time)?.minutes() else 0, instrument.longest_session)
  })

  @in_each(stretches, :any_time)
}

// The parts of its period in which a target is too low or too near the Sun, in order of time.
pub fn times_out(target: Target, year: Year) -> List<Span> {
  source = sky.in_year(target.position, year)
  period = target.period(year)
  if not sets(source, planning_limit) { return [] }  // It's far from the Sun's path too.

  clear = passes(source, period, planning_limit)
    .filter(pass => source.angle_to(sky.sun_at(pass.middle())) >= planning_clearance + sun_drift)
  gaps_between(clear, period)
}

// The parts of the period in which a calibrator is too low.
fn times_down(reference: Direction, period: Span) -> List<Span> {
  if not sets(reference, calibrator_limit) { return [] }
  gaps_between(passes(reference, period, calibrator_limit), period)
}

// The rest of the period. The spans have to be in order and apart.
fn gaps_between(spans: [Span], period: Span) -> List<Span> {
  var found = List<Span>(), from = period.from
  for span in period.reached_by(spans) {
    found.push(Span { from, to: span.from })
    from = span.to
  }

  found.push(Span { from, to: period.to })
  found.filter(span => span.minutes() > 0)
}

// The same times, in order, with those that overlap joined up.
pub fn merged(spans: [Span]) -> List<Span> {
  var joined = List<Span>()
  for span in spans.sorted_by(span => span.from) {
    if joined.last() is some(last) and span.from <= last.to {
      joined[joined.size - 1].to = max(last.to, span.to)
    } else {
      joined.push(span)
    }
  }

  joined
}

// The peaks of all the passes that might reach into the period.
pub fn peaks(source: Direction, period: Span) -> List<Minute> {
  var found = List<Minute>(), peak = source.transit(period.from)
  while peak < period.to + sidereal_day / 2 {
    found.push(peak)
    peak = source.transit(peak + sidereal_day)
  }

  found
}

fn sets(source: Direction, limit: F64) -> Bool { source.half_arc(limit) < 180.0 }

fn passes(source: Direction, period: Span, limit: F64) -> List<Span> {
  peaks(source, period).map(peak => source.pass(peak, limit))
}

fn days(period: Span) -> List<Span> {
  first_noon = calendar.noon_before(period.from)
  List.filled_by(period.minutes() / minutes_a_day + 1, day => {
    noon = first_noon + day * minutes_a_day
    Span { from: noon, to: noon + minutes_a_day }
  })
}

// A long pass can catch the end of one night and the start of the next.
fn dark_parts(span: Span, darkness: Darkness) -> List<Span> {
  claim every part in result { part.is_within(span) }

  sun_below = darkness.sun_below else return [span]
  noon = calendar.noon_before(span.from)
  [noon, noon + minutes_a_day].map(day => span.overlap(sky.night_after(day, sun_below)))
}

fn longest_free(parts: [Span], taken: [Span]) -> Span? {
  claim if result is some(longest) {
    any part in parts { longest.is_within(part) }
  }

  parts.filter_map(part => free_part(part, taken)).max_by(part => part.minutes())
}

// The longest stretch of the span that's clear of all those that are taken.
fn free_part(span: Span, taken: [Span]) -> Span? {
  claim if result is some(free) { free.is_within(span) }

  var gaps = List<Span>(), from = span.from
  for other in taken.filter(other => not span.is_apart_from(other)).sorted_by(other => other.from) {
    invariant from >= span.from and every gap in gaps { gap.is_within(span) }

    gaps.push(Span { from, to: other.from })
    from = max(from, other.to)
  }

  gaps.push(Span { from, to: span.to })
  gaps.filter(gap => gap.minutes() > 0).max_by(gap => gap.minutes())
}

fn minutes_from_midnight(minute: Minute) -> Int {
  ((minute + 720).floor_mod(minutes_a_day) - 720).abs()
}
