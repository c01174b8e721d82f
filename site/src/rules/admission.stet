// Decides which of a group's members are booked. A target that has no group is a group of one here.
import ./booking { Booking, is_free, is_in_reach }
import ./calendar { Span, Year }
import ./calibrators
import ./division { divide }
import ./party { Party, serves_all }
import ./problem { Problem, are_estimates_sound, diagnose, most_room }
import ./target { Target }

pub data Flag { target: Target, problem: Problem }

// The booking is frozen, so that all its members' entries can share it.
pub data Verdict { booking: Frozen<Booking>? = none, flags: List<Flag> = [] }

// The members that go ahead, and why the others can't.
pub data Admission { party: Party? = none, flags: List<Flag> = [] }

pub fn settle(members: [Target], year: Year, taken: [Span]) -> Verdict {
  if members is [only] {
    if try_to_book(Party(only, year), taken) is some(booking) {
      return Verdict { booking: Frozen.of(booking) }
    }

    return Verdict { flags: [Flag { target: only, problem: diagnose(only, year, taken) }] }
  }

  // To book the group afresh for each member is slow, so that's only done if the estimate misleads.
  book_admitted(admit(members, year, taken, party => has_room(party, taken)), taken)
    else book_admitted(
      admit(members, year, taken, party => try_to_book(party, taken) is not none),
      taken,
    )
    else panic("what could be booked once can be again")
}

fn book_admitted(admission: Admission, taken: [Span]) -> Verdict? {
  party = admission.party else return Verdict { flags: admission.flags }
  Verdict { booking: Frozen.of(try try_to_book(party, taken)), flags: admission.flags }
}

// Takes the members in their order, and keeps each one with which the party still fits.
pub fn admit(members: [Target], year: Year, taken: [Span], fits: fn(Party) -> Bool) -> Admission {
  var admission = Admission {}
  for member in members {
    larger = admission.party_with(member, year)
    if fits(larger) {
      admission.party = larger
    } else {
      admission.flags.push(Flag { target: member, problem: reason_against(larger, taken) })
    }
  }

  admission
}

pub fn Admission.party_with(self, member: Target, year: Year) -> Party {
  if @party is some(party) { party.along_with(member) } else { Party(member, year) }
}

// Whether the party fits with some calibrator, by the estimate.
pub fn has_room(party: Party, taken: [Span]) -> Bool {
  party.shared.any(it => divide(party.openings(it, taken), party.members, it) is not none)
}

// Why the party's last member can't be one.
fn reason_against(party: Party, taken: [Span]) -> Problem {
  member = party.members[party.members.size - 1]
  if party.members.size == 1 or most_room(member, party.year, taken) < member.exposure() {
    return diagnose(member, party.year, taken)
  }

  if party.shared.is_empty() { :no_shared_calibrator } else { :no_shared_time }
}

// Uses the best calibrator with which the party fits.
fn try_to_book(party: Party, taken: [Span]) -> Booking? {
  claim if result is some(booking) {
    booking.members == party.members
      and booking.year == party.year
      and every session in booking.sessions { is_free(session.span, taken) }
  }

  claim if result is some(found) { calibrators.all.has(found.calibrator) }

  claim if party.members is [target]
      and result is none
      and are_estimates_sound(target, party.year, taken) {
    every it in calibrators.all {
      if is_in_reach(it, target) {
        booking.room_for(target, it, party.year, taken) < target.exposure()
      }
    }
  }

  nearby = party.best_calibrators()
  for at, calibrator in nearby {
    invariant if party.members is [target] {
      every it in nearby[..at] {
        if booking.is_estimate_sound(target, it, party.year, taken) {
          booking.room_for(target, it, party.year, taken) < target.exposure()
        }
      }
    }

    if booking.book(party, calibrator, taken) is some(found) { return found }
  }

  none
}
