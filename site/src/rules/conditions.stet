// What has to hold at every minute of a session.
import ./calendar { Minute, Span }
import ./openings { planning_limit }
import ./sky { Direction }
import ./target { Darkness }

pub data Conditions { target: Direction, calibrator: Direction, darkness: Darkness }

pub fn Conditions.hold_at(self, minute: Minute) -> Bool {
  @target.elevation(minute) >= planning_limit
    and @calibrator.elevation(minute) >= planning_limit
    and is_dark_enough(@darkness, minute)
}

pub fn is_dark_enough(darkness: Darkness, minute: Minute) -> Bool {
  sun_below = darkness.sun_below else return true
  sky.sun_elevation(minute) <= sun_below
}

// The first unbroken stretch of the span in which the conditions hold.
pub fn Conditions.stretch_of(self, span: Span) -> Span? {
  claim if result is some(stretch) {
    stretch.is_within(span) and every minute in stretch.from..=stretch.to { @hold_at(minute) }
  }

  claim (result is none) == every minute in span.from..=span.to { not @hold_at(minute) }

  var from = span.from
  while from <= span.to and not @hold_at(from) { from += 1 }
  if from > span.to { return none }

  var to = from
  while to < span.to and @hold_at(to + 1) { to += 1 }
  Span { from, to }
}
