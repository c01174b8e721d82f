// Divides one target's exposure into sessions.
import ./calendar { Minute, Span, Year }
import ./calibrators { Calibrator, position_error }
import ./conditions { Conditions, is_dark_enough }
import ./division { exact_room_in, room_in }
import ./exposure { fainter_is_never_shorter }
import ./instrument { elevation_limit, longest_session, sun_clearance }
import ./openings { Opening }
import ./session { Rhythm, Session, rhythm_for }
import ./shares { share_out }
import ./sky
import ./target { Target }

pub type Booking {
  pub readonly year: Year,
  pub readonly target: Target,
  pub readonly calibrator: Calibrator,
  pub readonly sessions: List<Session>,
}
  // Neither source is below the limit at any minute of a session, from its first to its last. That
  // goes for the real calibrator, which may be a little off its listed position.
  claim every session in @sessions {
    every minute in session.span.from..=session.span.to {
      sky.in_year(@target.position, @year).elevation(minute) >= elevation_limit
        and sky.in_year(@calibrator.position, @year).elevation(minute)
          >= elevation_limit + position_error
        and is_dark_enough(@target.darkness, minute)
    }
  }
  // Both sources keep clear of the Sun throughout.
  claim every session in @sessions {
    every minute in session.span.from..=session.span.to {
      sky.in_year(@target.position, @year).angle_to(sky.sun_at(minute)) >= sun_clearance
        and sky.in_year(@calibrator.position, @year).angle_to(sky.sun_at(minute))
          >= sun_clearance + position_error
    }
  }
  // No session is too long, or strays from the year or the season that was asked for.
  claim every session in @sessions {
    session.span.to - session.span.from <= longest_session
      and session.span.is_within(@target.period(@year))
  }
  // The calibrator is near enough for the receiver, and too far off to be the target itself.
  claim position_error < @calibrator.degrees_from(@target.position) <= F64(@target.receiver.reach)
  // Its rounds are the receiver's, and its turns are as long as their distances call for.
  claim every session in @sessions { session.suits([@target], @calibrator) }
  // The target gets just the exposure that it needs.
  claim @sessions.sum(session => session.exposure) == @target.exposure()
  // The sessions are in order of time, and don't overlap.
  claim every later in 0..@sessions.size {
    every earlier in 0..later { @sessions[earlier].span.to <= @sessions[later].span.from }
  }

// The sessions that are booked keep the exposure's rule too, whatever their calibrator or year.
pub proof fn fainter_never_gets_less(faint: Booking, bright: Booking) {
  require faint.target.receiver == bright.target.receiver, faint.target.sigma == bright.target.sigma
  require faint.target.flux <= bright.target.flux

  claim faint.sessions.sum(session => session.exposure)
    >= bright.sessions.sum(session => session.exposure)

  fainter_is_never_shorter(
    faint.target.receiver, faint.target.flux, bright.target.flux, faint.target.sigma,
  )
}

// One that may be the target itself doesn't count.
pub spec fn is_in_reach(calibrator: Calibrator, target: Target) -> Bool {
  position_error < calibrator.degrees_from(target.position) <= F64(target.receiver.reach)
}

fn conditions_for(target: Target, calibrator: Calibrator, year: Year) -> Conditions {
  Conditions {
    target: sky.in_year(target.position, year),
    calibrator: sky.in_year(calibrator.position, year),
    darkness: target.darkness,
  }
}

// The most exposure that the target could get with this calibrator, by the estimate.
pub fn room_for(target: Target, calibrator: Calibrator, year: Year, taken: [Span]) -> Int {
  room_in(openings.find(target, calibrator, year, taken), rhythm_for(target, calibrator))
}

// Whether each opening can be used in full, and along with all the others.
spec fn are_sound(found: [Opening], conditions: Conditions, taken: [Span]) -> Bool {
  every later, opening in found {
    opening.span.from < opening.span.to
      and conditions.hold_throughout(opening.span)
      and is_free(opening.span, taken)
      and every earlier in 0..later { found[earlier].span.is_apart_from(opening.span) }
  }
}

// This rests on sines and cosines, so that it's always true is only tested.
pub spec fn is_estimate_sound(
  target: Target,
  calibrator: Calibrator,
  year: Year,
  taken: [Span],
) -> Bool {
  opaque

  are_sound(
    openings.find(target, calibrator, year, taken),
    conditions_for(target, calibrator, year),
    taken,
  )
}

// Books the target at times that aren't taken. It's none if the year hasn't enough of those, or if
// the calibrator can't serve it.
pub fn book(target: Target, calibrator: Calibrator, year: Year, taken: [Span]) -> Booking? {
  claim if result is some(booking) {
    booking.target == target
      and booking.year == year
      and booking.calibrator == calibrator
      and every session in booking.sessions { is_free(session.span, taken) }
  }

  // Nothing but its reach and its room decides whether it's booked.
  claim if result is not none {
    room_for(target, calibrator, year, taken) >= target.exposure()
  }

  claim if result is none
      and is_in_reach(calibrator, target)
      and is_estimate_sound(target, calibrator, year, taken) {
    room_for(target, calibrator, year, taken) < target.exposure()
  }

  if not calibrator.can_serve(target.position, target.receiver.reach) { return none }
  rhythm = rhythm_for(target, calibrator)
  found = openings.find(target, calibrator, year, taken)
  if room_in(found, rhythm) < target.exposure() { return none }

  conditions = conditions_for(target, calibrator, year)
  chosen = choose(found, conditions, rhythm, target.exposure(), taken)
  if room_in(chosen, rhythm) < target.exposure() { return none }
  Booking { year, target, calibrator, sessions: fill(chosen, target, calibrator) }
}

pub fn is_free(span: Span, taken: [Span]) -> Bool { taken.all(other => span.is_apart_from(other)) }

// Takes the best openings until they have room for the exposure, and puts them in order of time.
// Each is cut down to the minutes at which the conditions really hold.
fn choose(
  found: [Opening],
  conditions: Conditions,
  rhythm: Rhythm,
  exposure: Int,
  taken: [Span],
) -> List<Opening> {
  claim every opening in result {
    is_free(opening.span, taken)
      and (any estimate in found { opening.span.is_within(estimate.span) })
      and every minute in opening.span.from..=opening.span.to { conditions.hold_at(minute) }
  }

  claim is_in_order(result)
  claim if are_sound(found, conditions, taken) {
    exact_room_in(result, rhythm) >= min(exposure, exact_room_in(found, rhythm))
  }

  var chosen = List<Opening>(), room = 0
  for at, opening in found {
    // If the estimate is sound, every opening so far has been kept whole.
    invariant room == exact_room_in(chosen, rhythm)
    invariant if are_sound(found, conditions, taken) {
      room == exact_room_in(found[..at], rhythm) and every kept in chosen { found[..at].has(kept) }
    }

    if room >= exposure { break }
    span = conditions.stretch_of(opening.span) else continue
    if not is_free(span, taken) { continue }
    place = place_for(span, chosen) else continue
    chosen.insert(place, Opening { span, peak: opening.peak })
    room += rhythm.exposure_in(span.minutes())
  }

  chosen
}

spec fn is_in_order(chosen: [Opening]) -> Bool {
  every later in 0..chosen.size {
    every earlier in 0..later { chosen[earlier].span.to <= chosen[later].span.from }
  }
}

// Where the span goes in order of time. It's none if it would overlap one that's there.
fn place_for(span: Span, chosen: [Opening]) -> Size? {
  claim if span.from < span.to and is_in_order(chosen) and every other in chosen {
    other.span.from < other.span.to and other.span.is_apart_from(span)
  } {
    result is not none
  }

  place = chosen.find_where(other => other.span.to > span.from) else chosen.size
  if chosen[place..].all(other => span.to <= other.span.from) { place } else { none }
}

// Shares the exposure among the openings by their size, so that the last isn't left with a scrap.
// Each session is put where the target is highest.
fn fill(chosen: [Opening], target: Target, calibrator: Calibrator) -> List<Session> {
  proved require is_in_order(chosen)
  claim result.sum(session => session.exposure) == target.exposure()
  claim every session in result {
    any opening in chosen { session.span.is_within(opening.span) }
  }

  claim every later in 0..result.size {
    every earlier in 0..later { result[earlier].span.to <= result[later].span.from }
  }

  rhythm = rhythm_for(target, calibrator)
  rooms = chosen.map(opening => rhythm.exposure_in(opening.span.minutes()))
  shares = share_out(target.exposure(), rooms)
  var sessions = List<Session>()
  for at, opening in chosen {
    invariant sessions.sum(session => session.exposure) == shares[..at].sum()
    invariant every session in sessions {
      every later in chosen[at..] { session.span.to <= later.span.from }
    }

    if shares[at] == 0 { continue }
    sessions.push(Session(opening.span, opening.peak, [shares[at]], [target], calibrator))
  }

  sessions
}
