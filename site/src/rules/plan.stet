// Books every target of a proposal, in order of priority, or says why it can't be.
import ./booking { Booking, is_free, is_in_reach }
import ./calendar { Span, Year }
import ./calibrators
import ./party { Party }
import ./problem { Problem, are_estimates_sound, most_room }
import ./session { Session }
import ./target { Target }

pub type Outcome = booked(Booking) | flagged(Problem)

pub data Entry { target: Target, outcome: Outcome }

pub fn Entry.sessions(self) -> [Session] {
  if @outcome is :booked(booking) { booking.sessions[..] } else { [] }
}

pub fn Entry.booking(self) -> Booking? {
  if @outcome is :booked(found) { found } else { none }
}

pub fn Entry.is_flagged(self) -> Bool { @outcome is :flagged(_) }

// A target is booked if there's room for it in the time that's left, and is otherwise told why not.
pub spec fn Outcome.is_fair_to(self, target: Target, year: Year, taken: [Span]) -> Bool {
  opaque

  match self {
    :booked(booking) => calibrators.all.has(booking.calibrator)
    :flagged(problem) => problem.is_true_of(target, year, taken)
      and if are_estimates_sound(target, year, taken) {
        most_room(target, year, taken) < target.exposure()
      }
  }
}

pub spec fn times_of(entries: [Entry]) -> [Span] {
  entries.flat_map(entry => entry.sessions()).map(session => session.span)
}

// Only the targets ahead of it can stand in a target's way.
pub spec fn Entry.is_fair_after(self, ahead: [Entry], year: Year) -> Bool {
  opaque

  taken = times_of(ahead)
  taken.size <= Size.max_items() and @outcome.is_fair_to(@target, year, taken)
}

pub type Plan {
  pub readonly year: Year,
  pub readonly entries: List<Entry>,
  pub readonly sessions: List<Session>,
}
  claim @sessions == @entries.flat_map(entry => entry.sessions())
  claim every entry in @entries {
    if entry.outcome is :booked(booking) {
      booking.members == [entry.target] and booking.year == @year
    }
  }
  // The telescope is never asked to be in two places at once.
  claim every later in 0..@sessions.size {
    every earlier in 0..later { @sessions[earlier].span.is_apart_from(@sessions[later].span) }
  }

pub fn Plan.new(targets: [Target], year: Year) -> Plan {
  // Each target is either flagged, or booked just as it was asked for.
  claim result.year == year and result.entries.size == targets.size
  claim every i, entry in result.entries {
    entry.target == targets[i]
      and if entry.outcome is :booked(booking) {
        booking.members == [targets[i]] and booking.year == year
      }
  }

  claim every i, entry in result.entries { entry.is_fair_after(result.entries[..i], year) }

  var entries = List<Entry>(), sessions = List<Session>()
  for at, target in targets {
    invariant entries.size == at and sessions == entries.flat_map(entry => entry.sessions())
    invariant every i, entry in entries {
      entry.target == targets[i]
        and if entry.outcome is :booked(booking) {
          booking.members == [targets[i]] and booking.year == year
        }
    }

    invariant every i, entry in entries { entry.is_fair_after(entries[..i], year) }

    taken = sessions.map(session => session.span)
    entry = Entry { target, outcome: outcome_for(target, year, taken) }
    spec (ahead, added) = (entries, entry)
    prove identical(taken[..], times_of(ahead))
    prove entry.is_fair_after(ahead, year)
    sessions.extend(entry.sessions())
    entries.push(entry)
    prove every i, kept in entries { kept.is_fair_after(entries[..i], year) } by {
      prove identical(entries[..i], ahead[..i])
      if i < at {
        prove identical(kept, ahead[i]) and ahead[i].is_fair_after(ahead[..i], year)
      } else {
        prove identical(kept, added) and identical(entries[..i], ahead[..])
      }
    }
  }

  Plan { year, entries, sessions }
}

// The times that went to the targets ahead of this one.
pub fn Plan.taken_before(self, id: Int) -> List<Span> {
  claim every i, entry in @entries {
    if entry.target.id == id and every ahead in @entries[..i] { ahead.target.id != id } {
      result == times_of(@entries[..i])
    }
  }

  place = @entries.find_where(entry => entry.target.id == id) else @entries.size
  @entries[..place].flat_map(entry => entry.sessions()).map(session => session.span)
}

fn outcome_for(target: Target, year: Year, taken: [Span]) -> Outcome {
  claim result.is_fair_to(target, year, taken)
  claim if result is :booked(booking) {
    booking.members == [target]
      and booking.year == year
      and every session in booking.sessions { is_free(session.span, taken) }
  }

  if try_to_book(target, year, taken) is some(booking) { return :booked(booking) }
  :flagged(problem.diagnose(target, year, taken))
}

// Uses the nearest calibrator with which the target fits.
fn try_to_book(target: Target, year: Year, taken: [Span]) -> Booking? {
  claim if result is some(booking) {
    booking.members == [target]
      and booking.year == year
      and every session in booking.sessions { is_free(session.span, taken) }
  }

  claim if result is some(found) { calibrators.all.has(found.calibrator) }

  claim if result is none and are_estimates_sound(target, year, taken) {
    every it in calibrators.all {
      if is_in_reach(it, target) {
        booking.room_for(target, it, year, taken) < target.exposure()
      }
    }
  }

  party = Party(target, year)
  nearby = party.best_calibrators()
  for at, calibrator in nearby {
    invariant every it in nearby[..at] {
      if booking.is_estimate_sound(target, it, year, taken) {
        booking.room_for(target, it, year, taken) < target.exposure()
      }
    }

    if booking.book(party, calibrator, taken) is some(found) { return found }
  }

  none
}
