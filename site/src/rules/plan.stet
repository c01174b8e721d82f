// Books every target of a proposal, in order of priority, or says why it can't be.
import ./booking { Booking, is_free }
import ./calendar { Span, Year }
import ./calibrators
import ./problem { Problem }
import ./session { Session }
import ./target { Target }

pub type Outcome = booked(Booking) | flagged(Problem)

pub data Entry { target: Target, outcome: Outcome }

pub fn Entry.sessions(self) -> [Session] {
  if @outcome is :booked(booking) { booking.sessions[..] } else { [] }
}

pub fn Entry.booking(self) -> Booking? {
  if @outcome is :booked(found) { found } else { none }
}

pub fn Entry.is_flagged(self) -> Bool { @outcome is :flagged(_) }

pub type Plan {
  pub readonly year: Year,
  pub readonly entries: List<Entry>,
  pub readonly sessions: List<Session>,
}
  claim @sessions == @entries.flat_map(entry => entry.sessions())
  claim every entry in @entries {
    if entry.outcome is :booked(booking) {
      booking.target == entry.target and booking.year == @year
    }
  }
  // The telescope is never asked to be in two places at once.
  claim every later in 0..@sessions.size {
    every earlier in 0..later { @sessions[earlier].span.is_apart_from(@sessions[later].span) }
  }

pub fn Plan.new(targets: [Target], year: Year) -> Plan {
  // Each target is either flagged, or booked just as it was asked for.
  claim result.year == year and result.entries.size == targets.size
  claim every i, entry in result.entries {
    entry.target == targets[i]
      and if entry.outcome is :booked(booking) {
        booking.target == targets[i] and booking.year == year
      }
  }

  var entries = List<Entry>(), sessions = List<Session>()
  for target in targets {
    entry = Entry {
      target,
      outcome: outcome_for(target, year, sessions.map(session => session.span)),
    }

    sessions.extend(entry.sessions())
    entries.push(entry)
  }

  Plan { year, entries, sessions }
}

// The times that went to the targets ahead of this one.
pub fn Plan.taken_before(self, id: Int) -> List<Span> {
  place = @entries.find_where(entry => entry.target.id == id) else @entries.size
  @entries[..place].flat_map(entry => entry.sessions().map(session => session.span))
}

fn outcome_for(target: Target, year: Year, taken: [Span]) -> Outcome {
  if try_to_book(target, year, taken) is some(booking) { return :booked(booking) }
  :flagged(problem.diagnose(target, year, taken))
}

// Uses the nearest calibrator with which the target fits.
fn try_to_book(target: Target, year: Year, taken: [Span]) -> Booking? {
  claim if result is some(booking) {
    booking.target == target
      and booking.year == year
      and every session in booking.sessions { is_free(session.span, taken) }
  }

  for calibrator in calibrators.near(target.position, target.receiver.reach) {
    if booking.book(target, calibrator, year, taken) is some(found) { return found }
  }

  none
}
