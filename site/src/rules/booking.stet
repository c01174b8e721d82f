// Books the sessions of one target, or of several that share them.
import ./calendar { Minute, Span, Year }
import ./calibrators { Calibrator, position_error }
import ./conditions { Conditions, is_dark_enough }
import ./division { Portions, divide, is_complete, portion_of, total_of }
import ./estimate
import ./exposure { fainter_is_never_shorter }
import ./instrument { elevation_limit, longest_session, sun_clearance }
import ./names { Names }
import ./openings { Opening, exact_room_in, room_in }
import ./party { Party, serves_all }
import ./session { Rhythm, Session, rhythm_for }
import ./sky
import ./target { Target }

// A target that has no group is its booking's only member.
pub type Booking {
  pub readonly year: Year,
  pub readonly members: List<Target>,
  pub readonly calibrator: Calibrator,
  pub readonly sessions: List<Session>,
}
  claim @members.size >= 1 and every member in @members { member.agrees_with(@members[0]) }
  // No source is below the limit at any minute of a session, from its first to its last. That goes
  // for the real calibrator, which may be a little off its listed position.
  claim every session in @sessions {
    every minute in session.span.from..=session.span.to {
      sky.in_year(@calibrator.position, @year).elevation(minute) >= elevation_limit + position_error
        and every member in @members {
          sky.in_year(member.position, @year).elevation(minute) >= elevation_limit
            and is_dark_enough(member.darkness, minute)
        }
    }
  }
  // Every source keeps clear of the Sun throughout.
  claim every session in @sessions {
    every minute in session.span.from..=session.span.to {
      sky.in_year(@calibrator.position, @year).angle_to(sky.sun_at(minute))
          >= sun_clearance + position_error
        and every member in @members {
          sky.in_year(member.position, @year).angle_to(sky.sun_at(minute)) >= sun_clearance
        }
    }
  }
  // No session is too long, or strays from the year or the season that was asked for.
  claim every session in @sessions {
    session.span.to - session.span.from <= longest_session
      and session.span.is_within(@members[0].period(@year))
  }
  // The calibrator is near enough for the receiver, and too far off to be a target itself.
  claim every member in @members { is_in_reach(@calibrator, member) }
  // A target that names a calibrator is never booked with another.
  claim every member in @members {
    if member.calibrator is :named(wanted) { @calibrator == wanted }
  }
  // Its rounds are the receiver's, and its turns are as long as their distances call for.
  claim every session in @sessions { session.suits(@members, @calibrator) }
  // Each member gets just the exposure that it needs, and there's no other exposure.
  claim every place, member in @members {
    @sessions.sum(session => session.exact_exposure_of(place)) == member.exposure()
  }
  claim @sessions.sum(session => session.exposure) == @members.sum(member => member.exposure())
  // The sessions are in order of time, and don't overlap.
  claim every later in 0..@sessions.size {
    every earlier in 0..later { @sessions[earlier].span.to <= @sessions[later].span.from }
  }

// Its receiver, calibrator, darkness, season and group go for all the members.
pub fn Booking.first(self) -> Target { @members[0] }

pub fn Booking.is_group(self) -> Bool { @members[0].group_name() is not none }

pub fn Booking.title(self, names: Names) -> Text {
  @members[0].group_name() else names.title(@members[0])
}

// The page only chooses from its list, whatever other targets have named.
pub spec fn Booking.has_allowed_calibrator(self) -> Bool {
  if @members[0].calibrator is :blank { calibrators.all.has(@calibrator) }
}

// The members that a session scans, in their order, with the minutes that each gets.
pub fn Booking.observed_in(self, session: Session) -> List<(Target, Int)> {
  Set.of(session.steps.filter_map(step => step.member))
    .map(place => (@members[place], session.exposure_of(place)))
}

pub fn Booking.observes(self, session: Session, target: Target) -> Bool {
  session.steps.any(step => step.member is some(place) and @members[place].id == target.id)
}

// The sessions that are booked keep the exposure's rule too, whatever their group, calibrator or
// year.
pub proof fn fainter_never_gets_less(one: Booking, faint: Size, other: Booking, bright: Size) {
  require faint < one.members.size, bright < other.members.size
  require one.members[faint].receiver == other.members[bright].receiver
  require one.members[faint].sigma == other.members[bright].sigma
  require one.members[faint].flux <= other.members[bright].flux

  claim one.sessions.sum(session => session.exact_exposure_of(faint))
    >= other.sessions.sum(session => session.exact_exposure_of(bright))

  spec target = one.members[faint]
  fainter_is_never_shorter(target.receiver, target.flux, other.members[bright].flux, target.sigma)
}

// One that may be the target itself doesn't count.
pub spec fn is_in_reach(calibrator: Calibrator, target: Target) -> Bool {
  position_error < calibrator.degrees_from(target.position) <= F64(target.receiver.reach)
}

spec fn is_clear(member: Target, year: Year, minute: Minute) -> Bool {
  sky.in_year(member.position, year).elevation(minute) >= elevation_limit
    and sky.in_year(member.position, year).angle_to(sky.sun_at(minute)) >= sun_clearance
}

fn conditions_for(members: [Target], calibrator: Calibrator, year: Year) -> Conditions {
  claim every minute: Minute {
    if result.hold_at(minute) returns true {
      every member in members { is_clear(member, year, minute) }
    }
  }

  Conditions {
    targets: members.map(member => sky.in_year(member.position, year)),
    calibrator: sky.in_year(calibrator.position, year),
    darkness: members[0].darkness,
  }
}

// The most exposure that the target could get with this calibrator, by the estimate.
pub fn room_for(target: Target, calibrator: Calibrator, year: Year, taken: [Span]) -> Int {
  room_in(estimate.openings_for(target, calibrator, year, taken), rhythm_for(target, calibrator))
}

// Whether each opening can be used in full, and along with all the others.
spec fn are_sound(found: [Opening], conditions: Conditions, taken: [Span]) -> Bool {
  every later, opening in found {
    opening.span.from < opening.span.to
      and conditions.hold_throughout(opening.span)
      and is_free(opening.span, taken)
      and every earlier in 0..later { found[earlier].span.is_apart_from(opening.span) }
  }
}

// This rests on sines and cosines, so that it's always true is only tested.
pub spec fn is_estimate_sound(
  target: Target,
  calibrator: Calibrator,
  year: Year,
  taken: [Span],
) -> Bool {
  opaque

  are_sound(
    estimate.openings_for(target, calibrator, year, taken),
    conditions_for([target], calibrator, year),
    taken,
  )
}

// Books the party at times that aren't taken. It's none if the year hasn't enough of those, or if
// the calibrator can't serve every member.
pub fn book(party: Party, calibrator: Calibrator, taken: [Span]) -> Booking? {
  require party.members[0].calibrator is not :named(wanted) or calibrator == wanted
  claim if result is some(booking) {
    booking.members == party.members
      and booking.year == party.year
      and booking.calibrator == calibrator
      and every session in booking.sessions { is_free(session.span, taken) }
  }

  // Nothing but its reach and its room decides whether one target is booked.
  claim if party.members is [target] and result is not none {
    room_for(target, calibrator, party.year, taken) >= target.exposure()
  }

  claim if party.members is [target]
      and result is none
      and is_in_reach(calibrator, target)
      and is_estimate_sound(target, calibrator, party.year, taken) {
    room_for(target, calibrator, party.year, taken) < target.exposure()
  }

  (members, year) = (party.members, party.year)
  if not serves_all(calibrator, members) { return none }
  found = party.openings(calibrator, taken)
  room = try room_needed(found, members, calibrator)

  conditions = conditions_for(members, calibrator, year)
  chosen = choose(found, conditions, rhythm_for(members[0], calibrator), room, taken)
  sessions = fill(chosen, try divide(chosen, members, calibrator), members, calibrator)
  prove every session in sessions {
    every minute in session.span.from..=session.span.to { conditions.hold_at(minute) }
  }

  Booking { year, members, calibrator, sessions }
}

// How much of the openings the members take up, as exposure of the first that would fit there. It's
// none if they need more than there is.
fn room_needed(found: [Opening], members: [Target], calibrator: Calibrator) -> Int? {
  rhythm = rhythm_for(members[0], calibrator)
  if members is [only] {
    return if room_in(found, rhythm) < only.exposure() { none } else { only.exposure() }
  }

  used = (try divide(found, members, calibrator)).count(portions => not portions.is_empty())
  room_in(found[..used], rhythm)
}

pub fn is_free(span: Span, taken: [Span]) -> Bool { taken.all(other => span.is_apart_from(other)) }

// Takes the best openings until they have room for the exposure, and puts them in order of time.
// Each is cut down to the minutes at which the conditions really hold.
fn choose(
  found: [Opening],
  conditions: Conditions,
  rhythm: Rhythm,
  exposure: Int,
  taken: [Span],
) -> List<Opening> {
  claim every opening in result {
    is_free(opening.span, taken)
      and (any whole in found { opening.span.is_within(whole.span) })
      and every minute in opening.span.from..=opening.span.to { conditions.hold_at(minute) }
  }

  claim is_in_order(result)
  claim if are_sound(found, conditions, taken) {
    exact_room_in(result, rhythm) >= min(exposure, exact_room_in(found, rhythm))
  }

  var chosen = List<Opening>(), room = 0
  for at, opening in found {
    // If the estimate is sound, every opening so far has been kept whole.
    invariant room == exact_room_in(chosen, rhythm)
    invariant if are_sound(found, conditions, taken) {
      room == exact_room_in(found[..at], rhythm) and every kept in chosen { found[..at].has(kept) }
    }

    if room >= exposure { break }
    span = conditions.stretch_of(opening.span) else continue
    if not is_free(span, taken) { continue }
    place = place_for(span, chosen) else continue
    chosen.insert(place, Opening { span, peak: opening.peak })
    room += rhythm.exposure_in(span.minutes())
  }

  chosen
}

spec fn is_in_order(chosen: [Opening]) -> Bool {
  every later in 0..chosen.size {
    every earlier in 0..later { chosen[earlier].span.to <= chosen[later].span.from }
  }
}

// Where the span goes in order of time. It's none if it would overlap one that's there.
fn place_for(span: Span, chosen: [Opening]) -> Size? {
  claim if span.from < span.to and is_in_order(chosen) and every other in chosen {
    other.span.from < other.span.to and other.span.is_apart_from(span)
  } {
    result is not none
  }

  place = chosen.find_where(other => other.span.to > span.from) else chosen.size
  if chosen[place..].all(other => span.to <= other.span.from) { place } else { none }
}

// Each session is put where the first member is highest.
fn fill(
  chosen: [Opening],
  division: [Portions],
  members: [Target],
  calibrator: Calibrator,
) -> List<Session> {
  proved require is_in_order(chosen) and division.size == chosen.size
  proved require is_complete(division, members)
  claim every place, member in members {
    result.sum(session => session.exact_exposure_of(place)) == member.exposure()
  }

  claim result.sum(session => session.exposure) == members.sum(member => member.exposure())
  claim every session in result {
    session.suits(members, calibrator)
      and any opening in chosen { session.span.is_within(opening.span) }
  }

  claim every later in 0..result.size {
    every earlier in 0..later { result[earlier].span.to <= result[later].span.from }
  }

  var sessions = List<Session>()
  for at, opening in chosen {
    invariant every place in 0..members.size {
      sessions.sum(session => session.exact_exposure_of(place))
        == division[..at].sum(portions => portion_of(portions, place))
    }

    invariant sessions.sum(session => session.exposure)
      == division[..at].sum(portions => total_of(portions))
    invariant every session in sessions {
      every later in chosen[at..] { session.span.to <= later.span.from }
    }

    if division[at].is_empty() { continue }
    sessions.push(Session(opening.span, opening.peak, division[at], members, calibrator))
  }

  sessions
}
