// Estimates when a target could be observed, from the times of rising, setting, dusk and dawn.
// These are only suggestions. booking.stet goes over each one that it uses, minute by minute.
import ./calendar { Minute, Span, Year, minutes_a_day, noon_to_noon }
import ./calibrators { Calibrator }
import ./day_ends
import ./division { room_in }
import ./instrument
import ./margins {
  calibrator_clearance, calibrator_limit, planning_clearance, planning_limit, sun_drift,
}
import ./passes { passes, sets }
import ./session { Rhythm, rhythm_for }
import ./sky { Direction }
import ./spans { gaps_between, longest_gap, merged }
import ./target { Darkness, Target }

// `peak` is when the target is highest, which needn't be within the span.
pub data Opening { span: Span, peak: Minute }

// About one opening a day at most, with the best first. A long one is best, since
// it wastes least on setting up. Of equally long ones, the best peaks nearest to midnight.
pub fn find(target: Target, calibrator: Calibrator, year: Year, taken: [Span]) -> List<Opening> {
  claim are_windows_in(result, target.period(year))

  source = sky.in_year(target.position, year)
  reference = sky.in_year(calibrator.position, year)
  period = target.period(year)

  // Near the pole, a calibrator can set and rise again within one of the target's passes. Its times
  // down count as taken, so that either side can be used.
  search = Search { source, reference, period, busy: merged(taken + times_down(reference, period)) }
  match (sets(source, planning_limit), sets(reference, calibrator_limit)) {
    (true, _) => search.in_each(passes(source, period, planning_limit), target.darkness)
    (false, true) => search.in_each(passes(reference, period, calibrator_limit), target.darkness)

    // These have no setting to end a day, and noon is where a cut loses no darkness.
    (false, false) if target.darkness != :any_time =>
      search.in_each(noon_to_noon(period), target.darkness)
    (false, false) => search.round_the_clock(rhythm_for(target, calibrator))
  }
}

spec fn are_windows_in(found: [Opening], period: Span) -> Bool {
  every opening in found {
    instrument.shortest_window <= opening.span.minutes() <= instrument.longest_session
      and opening.span.is_within(period)
  }
}

// `busy` is in order of time, and its spans are apart.
data Search { source: Direction, reference: Direction, period: Span, busy: List<Span> }

// The longest free time of each stretch, with the best first. The target is up in them all.
fn Search.in_each(self, stretches: [Span], darkness: Darkness) -> List<Opening> {
  claim are_windows_in(result, @period)

  var found = List<Opening>()
  for up in stretches {
    peak = @source.transit(up.middle())
    sun = sky.sun_at(peak)
    if @source.angle_to(sun) < planning_clearance + sun_drift { continue }
    if @reference.angle_to(sun) < calibrator_clearance + sun_drift { continue }
    span = @window_in(up, darkness) else continue
    length = min(span.minutes(), instrument.longest_session)
    found.push(Opening { span: span.part_near(peak, length), peak })
  }

  found.sorted_by(opening => (-opening.span.minutes(), minutes_from_midnight(opening.peak)))
}

fn Search.window_in(self, up: Span, darkness: Darkness) -> Span? {
  span = try longest_gap(@busy, dark_parts(up.overlap(@period), darkness))
  if span.minutes() < instrument.shortest_window { none } else { span }
}

// This is for sources that never set, by day or night. A day ends at about the target's lowest.
fn Search.round_the_clock(self, rhythm: Rhythm) -> List<Opening> {
  claim are_windows_in(result, @period)

  var found = @whole_in_each(passes(@source, @period, planning_limit), rhythm)

  // One such day can have the free times of two nights. Then days have to end at about noon, or it
  // would gain room by asking for darkness.
  if room_in(found, rhythm) < room_in(@in_each(noon_to_noon(@period), :sun_down), rhythm) {
    found = @whole_in_each(noon_to_noon(@period), rhythm)
  }

  // Of equally long ones, those that take in the target's lowest are the worst.
  found.sorted_by(
    it => (-it.span.minutes(), not it.span.is_within(@source.pass(it.peak, planning_limit)))
  )
}

fn Search.whole_in_each(self, usual: [Span], rhythm: Rhythm) -> List<Opening> {
  stretches = day_ends.moved(usual, gaps_between(@busy, @period), rhythm, day => {
    min(@window_in(day, :any_time)?.minutes() else 0, instrument.longest_session)
  })

  @in_each(stretches, :any_time)
}

// The parts of the period in which a calibrator is too low.
fn times_down(reference: Direction, period: Span) -> List<Span> {
  if not sets(reference, calibrator_limit) { return [] }
  gaps_between(passes(reference, period, calibrator_limit), period)
}

// A long pass can catch the end of one night and the start of the next.
fn dark_parts(span: Span, darkness: Darkness) -> List<Span> {
  claim every part in result { part.is_within(span) }

  sun_below = darkness.sun_below else return [span]
  noon = calendar.noon_before(span.from)
  [noon, noon + minutes_a_day].map(day => span.overlap(sky.night_after(day, sun_below)))
}

fn minutes_from_midnight(minute: Minute) -> Int {
  ((minute + 720).floor_mod(minutes_a_day) - 720).abs()
}
