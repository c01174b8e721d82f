// What has to hold at every minute of a session.
import ./calendar { Minute, Span }
import ./margins { calibrator_clearance, calibrator_limit, planning_clearance, planning_limit }
import ./sky { Direction }
import ./target { Darkness }

pub data Conditions { targets: List<Direction>, calibrator: Direction, darkness: Darkness }

// This runs for each minute that's booked, so it finds the zenith and the Sun just once.
pub fn Conditions.hold_at(self, minute: Minute) -> Bool {
  zenith = sky.zenith_at(minute)
  sun = sky.sun_at(minute)
  @targets.all(target => {
    target.elevation_under(zenith) >= planning_limit and target.angle_to(sun) >= planning_clearance
  })
    and @calibrator.elevation_under(zenith) >= calibrator_limit
    and @calibrator.angle_to(sun) >= calibrator_clearance
    and (@darkness.sun_below is not some(limit) or sun.elevation_under(zenith) <= limit)
}

pub spec fn is_dark_enough(darkness: Darkness, minute: Minute) -> Bool {
  sun_below = darkness.sun_below else return true
  sky.sun_elevation(minute) <= sun_below
}

pub spec fn Conditions.hold_throughout(self, span: Span) -> Bool {
  every minute in span.from..=span.to { @hold_at(minute) }
}

// The first unbroken stretch of the span in which the conditions hold.
pub fn Conditions.stretch_of(self, span: Span) -> Span? {
  claim if result is some(stretch) {
    stretch.is_within(span) and every minute in stretch.from..=stretch.to { @hold_at(minute) }
  }

  claim (result is none) == every minute in span.from..=span.to { not @hold_at(minute) }
  claim if span.from <= span.to and @hold_throughout(span) { result == some(span) }

  var from = span.from
  while from <= span.to and not @hold_at(from) { from += 1 }
  if from > span.to { return none }

  var to = from
  while to < span.to and @hold_at(to + 1) { to += 1 }
  Span { from, to }
}
