// Books the sessions of one target, or of several that share them.
import ./calendar { Minute, Span, Year }
import ./calibrators { Calibrator, position_error }
import ./conditions { Conditions, is_dark_enough }
import ./division { Allotment, divide, is_complete, is_in_order, portion_of, total_of }
import ./estimate
import ./exposure { fainter_is_never_shorter }
import ./instrument { elevation_limit, longest_session, sun_clearance }
import ./names { Names }
import ./openings { Opening, are_apart, room_in }
import ./party { Party, serves_all }
import ./session { Session, rhythm_for }
import ./sky
import ./target { Target }

// A target that has no group is its booking's only member.
pub type Booking {
  pub readonly year: Year,
  pub readonly members: List<Target>,
  pub readonly calibrator: Calibrator,
  pub readonly sessions: List<Session>,
}
  claim @members.size >= 1 and every member in @members { member.agrees_with(@members[0]) }
  // No source is below the limit at any minute of a session, from its first to its last. That goes
  // for the real calibrator, which may be a little off its listed position.
  claim every session in @sessions {
    every minute in session.span.from..=session.span.to {
      sky.in_year(@calibrator.position, @year).elevation(minute) >= elevation_limit + position_error
        and every member in @members {
          sky.in_year(member.position, @year).elevation(minute) >= elevation_limit
            and is_dark_enough(member.darkness, minute)
        }
    }
  }
  // Every source keeps clear of the Sun throughout.
  claim every session in @sessions {
    every minute in session.span.from..=session.span.to {
      sky.in_year(@calibrator.position, @year).angle_to(sky.sun_at(minute))
          >= sun_clearance + position_error
        and every member in @members {
          sky.in_year(member.position, @year).angle_to(sky.sun_at(minute)) >= sun_clearance
        }
    }
  }
  // No session is too long, or strays from the year or the season that was asked for.
  claim every session in @sessions {
    session.span.to - session.span.from <= longest_session
      and session.span.is_within(@members[0].period(@year))
  }
  // The calibrator is near enough for the receiver, and too far off to be a target itself.
  claim every member in @members { is_in_reach(@calibrator, member) }
  // A target that names a calibrator is never booked with another.
  claim every member in @members {
    if member.calibrator is :named(wanted) { @calibrator == wanted }
  }
  // Its rounds are the receiver's, and its turns are as long as their distances call for.
  claim every session in @sessions { session.suits(@members, @calibrator) }
  // Each member gets just the exposure that it needs, and there's no other exposure.
  claim every place, member in @members {
    @sessions.sum(session => session.exact_exposure_of(place)) == member.exposure()
  }
  claim @sessions.sum(session => session.exposure) == @members.sum(member => member.exposure())
  // The sessions are in order of time, and don't overlap.
  claim every later in 0..@sessions.size {
    every earlier in 0..later { @sessions[earlier].span.to <= @sessions[later].span.from }
  }

// Its receiver, calibrator, darkness, season and group go for all the members.
pub fn Booking.first(self) -> Target { @members[0] }

pub fn Booking.is_group(self) -> Bool { @members[0].group_name() is not none }

pub fn Booking.title(self, names: Names) -> Text {
  @members[0].group_name() else names.title(@members[0])
}

// The page only chooses from its list, whatever other targets have named.
pub spec fn Booking.has_allowed_calibrator(self) -> Bool {
  if @members[0].calibrator is :blank { calibrators.all.has(@calibrator) }
}

// The members that a session scans, in their order, with the minutes that each gets.
pub fn Booking.observed_in(self, session: Session) -> List<(Target, Int)> {
  Set.of(session.steps.filter_map(step => step.member))
    .map(place => (@members[place], session.exposure_of(place)))
}

pub fn Booking.observes(self, session: Session, target: Target) -> Bool {
  session.steps.any(step => step.member is some(place) and @members[place].id == target.id)
}

// The sessions that are booked keep the exposure's rule too, whatever their group, calibrator or
// year.
pub proof fn fainter_never_gets_less(one: Booking, faint: Size, other: Booking, bright: Size) {
  require faint < one.members.size, bright < other.members.size
  require one.members[faint].receiver == other.members[bright].receiver
  require one.members[faint].sigma == other.members[bright].sigma
  require one.members[faint].flux <= other.members[bright].flux

  claim one.sessions.sum(session => session.exact_exposure_of(faint))
    >= other.sessions.sum(session => session.exact_exposure_of(bright))

  spec target = one.members[faint]
  fainter_is_never_shorter(target.receiver, target.flux, other.members[bright].flux, target.sigma)
}

// One that may be the target itself doesn't count.
pub spec fn is_in_reach(calibrator: Calibrator, target: Target) -> Bool {
  position_error < calibrator.degrees_from(target.position) <= F64(target.receiver.reach)
}

spec fn is_clear(member: Target, year: Year, minute: Minute) -> Bool {
  sky.in_year(member.position, year).elevation(minute) >= elevation_limit
    and sky.in_year(member.position, year).angle_to(sky.sun_at(minute)) >= sun_clearance
}

fn conditions_for(members: [Target], calibrator: Calibrator, year: Year) -> Conditions {
  claim every minute: Minute {
    if result.hold_at(minute) returns true {
      every member in members { is_clear(member, year, minute) }
    }
  }

  Conditions {
    targets: members.map(member => sky.in_year(member.position, year)),
    calibrator: sky.in_year(calibrator.position, year),
    darkness: members[0].darkness,
  }
}

// The most exposure that the target could get with this calibrator, by the estimate.
pub fn room_for(target: Target, calibrator: Calibrator, year: Year, taken: [Span]) -> Int {
  room_in(estimate.openings_for(target, calibrator, year, taken), rhythm_for(target, calibrator))
}

// Whether each opening can be used in full, and along with all the others.
spec fn are_sound(found: [Opening], conditions: Conditions, taken: [Span]) -> Bool {
  are_apart(found) and every opening in found {
    conditions.hold_throughout(opening.span) and is_free(opening.span, taken)
  }
}

// This rests on sines and cosines, so that it's always true is only tested.
pub spec fn is_estimate_sound(
  target: Target,
  calibrator: Calibrator,
  year: Year,
  taken: [Span],
) -> Bool {
  opaque

  are_sound(
    estimate.openings_for(target, calibrator, year, taken),
    conditions_for([target], calibrator, year),
    taken,
  )
}

// Books the party at times that aren't taken. It's none if the year hasn't enough of those, or if
// the calibrator can't serve every member.
pub fn book(party: Party, calibrator: Calibrator, taken: [Span]) -> Booking? {
  require party.members[0].calibrator is not :named(wanted) or calibrator == wanted
  claim if result is some(booking) {
    booking.members == party.members
      and booking.year == party.year
      and booking.calibrator == calibrator
      and every session in booking.sessions { is_free(session.span, taken) }
  }

  // Nothing but its reach and its room decides whether one target is booked.
  claim if party.members is [target] and result is not none {
    room_for(target, calibrator, party.year, taken) >= target.exposure()
  }

  claim if party.members is [target]
      and result is none
      and is_in_reach(calibrator, target)
      and is_estimate_sound(target, calibrator, party.year, taken) {
    room_for(target, calibrator, party.year, taken) < target.exposure()
  }

  (members, year) = (party.members, party.year)
  if not serves_all(calibrator, members) { return none }
  conditions = conditions_for(members, calibrator, year)
  found = party.openings(calibrator, taken)
  division = try divide_and_check(found, members, calibrator, conditions, taken)
  sessions = fill(division, members, calibrator)
  prove every session in sessions {
    every minute in session.span.from..=session.span.to { conditions.hold_at(minute) }
  }

  Booking { year, members, calibrator, sessions }
}

pub fn is_free(span: Span, taken: [Span]) -> Bool { taken.all(other => span.is_apart_from(other)) }

// Divides the exposure among the estimated openings, and goes over each one that's used.
fn divide_and_check(
  found: [Opening],
  members: [Target],
  calibrator: Calibrator,
  conditions: Conditions,
  taken: [Span],
) -> List<Allotment>? {
  claim if result is some(division) {
    is_complete(division, members)
      and is_in_order(division)
      and every it in division { is_usable_part(it.opening.span, found, conditions, taken) }
  }

  claim if members is [only] {
    has_room = room_in(found, rhythm_for(only, calibrator)) >= only.exposure()
    if result is none { not (has_room and are_sound(found, conditions, taken)) } else { has_room }
  }

  division = try divide(found, members, calibrator)
  used = division.map(it => it.opening)
  if cut_down(used, conditions, taken) == used { return division }

  // To go over a whole year of openings is slow, so that's only done if the estimate misleads.
  divide(cut_down(found, conditions, taken), members, calibrator)
}

spec fn is_usable_part(
  span: Span,
  found: [Opening],
  conditions: Conditions,
  taken: [Span],
) -> Bool {
  is_free(span, taken)
    and (any opening in found { span.is_within(opening.span) })
    and every minute in span.from..=span.to { conditions.hold_at(minute) }
}

// Cuts each opening down to the minutes at which the conditions really hold. It's passed over if
// there are none, or if it would overlap a time that's taken or an opening that's ahead of it.
fn cut_down(found: [Opening], conditions: Conditions, taken: [Span]) -> List<Opening> {
  claim are_apart(result)
  claim every opening in result { is_usable_part(opening.span, found, conditions, taken) }
  claim if are_sound(found, conditions, taken) { result == found }

  var kept = List<Opening>()
  for opening in found {
    span = conditions.stretch_of(opening.span) else continue
    if span.from < span.to
        and is_free(span, taken)
        and kept.all(it => it.span.is_apart_from(span)) {
      kept.push(Opening { span, peak: opening.peak })
    }
  }

  kept
}

// Each session is put where the first member is highest.
fn fill(division: [Allotment], members: [Target], calibrator: Calibrator) -> List<Session> {
  proved require is_in_order(division) and is_complete(division, members)
  claim every place, member in members {
    result.sum(session => session.exact_exposure_of(place)) == member.exposure()
  }

  claim result.sum(session => session.exposure) == members.sum(member => member.exposure())
  claim every session in result {
    session.suits(members, calibrator)
      and any it in division { session.span.is_within(it.opening.span) }
  }

  claim every later in 0..result.size {
    every earlier in 0..later { result[earlier].span.to <= result[later].span.from }
  }

  var sessions = List<Session>()
  for at, it in division {
    invariant every place in 0..members.size {
      sessions.sum(session => session.exact_exposure_of(place))
        == division[..at].sum(done => portion_of(done.portions, place))
    }

    invariant sessions.sum(session => session.exposure)
      == division[..at].sum(done => total_of(done.portions))
    invariant every session in sessions {
      every later in division[at..] { session.span.to <= later.opening.span.from }
    }

    // An opening that was cut down may be too short for any exposure.
    if it.portions.all(minutes => minutes == 0) { continue }
    sessions.push(Session(it.opening.span, it.opening.peak, it.portions, members, calibrator))
  }

  sessions
}
