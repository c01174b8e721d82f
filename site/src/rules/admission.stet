// Decides which of a group's members are booked. A target that has no group is a group of one here.
import ./booking { Booking, is_free, is_in_reach }
import ./calendar { Span, Year }
import ./division { divide }
import ./party { Party, serves_all, with_member }
import ./problem { Problem, are_estimates_sound, diagnose, most_room }
import ./target { Target }

pub data Flag { target: Target, problem: Problem }

pub type Verdict {
  pub readonly year: Year,
  pub readonly booking: Booking? = none,
  pub readonly flags: List<Flag> = [],
  // The times that had gone already. The flags' reasons rest on them.
  pub readonly taken: List<Span> = [],
}
  claim every flag in @flags { flag.is_true(@year, @taken) }
  // A target that's by itself is only flagged if there's no room for it.
  claim if @booking is none and @flags is [only] {
    only.problem.is_true_of(only.target, @year, @taken)
      and if are_estimates_sound(only.target, @year, @taken) {
        most_room(only.target, @year, @taken) < only.target.exposure()
      }
  }

pub fn Verdict.empty(year: Year) -> Verdict { Verdict { year } }

// The members that go ahead, and why the others can't.
pub data Admission { party: Party? = none, flags: List<Flag> = [] }

// A reason that blames the rest of the group is only given to a member that has room alone. Any
// other is true of the member by itself.
pub spec fn Flag.is_true(self, year: Year, taken: [Span]) -> Bool {
  if @problem is :no_shared_calibrator | :no_shared_time {
    most_room(@target, year, taken) >= @target.exposure()
  } else {
    @problem.is_true_of(@target, year, taken)
  }
}

// If it says that no calibrator serves the member along with those that are booked, none does.
spec fn Flag.is_true_beside(self, booked: [Target]) -> Bool {
  if @problem is :no_shared_calibrator {
    every it in @target.calibrator.candidates() {
      not (is_in_reach(it, @target) and serves_all(it, booked))
    }
  }
}

pub spec fn Verdict.booked(self) -> [Target] {
  if @booking is some(booking) { booking.members[..] } else { [] }
}

spec fn Admission.admitted(self) -> [Target] {
  if @party is some(party) { party.members[..] } else { [] }
}

pub fn settle(members: [Target], year: Year, taken: [Span]) -> Verdict {
  claim result.year == year and if not result.flags.is_empty() { result.taken == taken }
  claim every flag in result.flags { flag.is_true_beside(result.booked()) }
  claim every member in result.booked() { members.has(member) }
  claim every member in members {
    result.booked().has(member) or any flag in result.flags { flag.target == member }
  }

  claim if result.booking is some(booking) {
    booking.year == year
      and booking.has_allowed_calibrator()
      and every session in booking.sessions { is_free(session.span, taken) }
  }

  claim if members is [only] {
    if result.booking is none { result.flags.size == 1 } else { result.booked() == [only] }
  }

  if members is [only] {
    if try_to_book(Party(only, year), taken) is some(booking) { return Verdict { year, booking } }

    flag = Flag { target: only, problem: diagnose(only, year, taken) }
    return Verdict { year, flags: [flag], taken }
  }

  // To book the group afresh for each member is slow, so that's only done if the estimate misleads.
  settle_group(members, year, taken, party => has_room(party, taken))
    else settle_group(members, year, taken, party => try_to_book(party, taken) is not none)
    else panic("what could be booked once can be again")
}

// It's none if the members that were admitted can't be booked after all.
fn settle_group(members: [Target], year: Year, taken: [Span], fits: fn(Party) -> Bool) -> Verdict? {
  proved require members.size != 1

  admission = admit(members, year, taken, fits)
  party = admission.party else return Verdict { year, flags: admission.flags, taken }
  Verdict { year, booking: try try_to_book(party, taken), flags: admission.flags, taken }
}

// Takes the members in their order, and keeps each one with which the party still fits.
pub fn admit(members: [Target], year: Year, taken: [Span], fits: fn(Party) -> Bool) -> Admission {
  claim result.admitted().size + result.flags.size == members.size
  claim if result.party is some(party) { party.year == year }
  claim every flag in result.flags {
    flag.is_true(year, taken) and flag.is_true_beside(result.admitted())
  }

  claim every member in result.admitted() { members.has(member) }
  claim every member in members {
    result.admitted().has(member) or any flag in result.flags { flag.target == member }
  }

  var admission = Admission {}
  for member in members {
    larger = with_member(admission.party, member, year)
    if fits(larger) {
      admission.party = larger
    } else {
      admission.flags.push(Flag { target: member, problem: reason_against(larger, taken) })
    }
  }

  admission
}

// Whether the party fits with some calibrator, by the estimate.
pub fn has_room(party: Party, taken: [Span]) -> Bool {
  party.shared.any(it => divide(party.openings(it, taken), party.members, it) is not none)
}

// Why the party's last member can't be one.
fn reason_against(party: Party, taken: [Span]) -> Problem {
  member = party.members[party.members.size - 1]
  if party.members.size == 1 or most_room(member, party.year, taken) < member.exposure() {
    return diagnose(member, party.year, taken)
  }

  if party.shared.is_empty() { :no_shared_calibrator } else { :no_shared_time }
}

// Uses the best calibrator with which the party fits.
fn try_to_book(party: Party, taken: [Span]) -> Booking? {
  claim if result is some(booking) {
    booking.members == party.members
      and booking.year == party.year
      and every session in booking.sessions { is_free(session.span, taken) }
  }

  claim if result is some(found) { found.has_allowed_calibrator() }

  claim if party.members is [target]
      and result is none
      and are_estimates_sound(target, party.year, taken) {
    every it in target.calibrator.candidates() {
      if is_in_reach(it, target) {
        booking.room_for(target, it, party.year, taken) < target.exposure()
      }
    }
  }

  nearby = party.best_calibrators()
  for at, calibrator in nearby {
    invariant if party.members is [target] {
      every it in nearby[..at] {
        if booking.is_estimate_sound(target, it, party.year, taken) {
          booking.room_for(target, it, party.year, taken) < target.exposure()
        }
      }
    }

    if booking.book(party, calibrator, taken) is some(found) { return found }
  }

  none
}
