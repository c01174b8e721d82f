// Books every target of a proposal, in order of priority, or says why it can't be.
import ./admission { Verdict }
import ./booking { Booking }
import ./calendar { Span, Year }
import ./calibrators
import ./problem { Problem, are_estimates_sound, most_room }
import ./session { Session }
import ./target { Target }

pub type Outcome = booked(Frozen<Booking>) | flagged(Problem)

pub data Entry {
  target: Target,
  outcome: Outcome,
  // The place in the list of its group's first member, which is its own if it has no group.
  first: Size,
  // What was settled at this place. That's a whole group at its first member, and nothing at the
  // others, so that a shared session is counted once.
  verdict: Verdict,
}

// The sessions that were booked at this place in the list.
pub fn Entry.sessions(self) -> [Session] {
  if @verdict.booking is some(booking) { booking.sessions[..] } else { [] }
}

pub fn Entry.booking(self) -> Frozen<Booking>? {
  if @outcome is :booked(found) { found } else { none }
}

pub fn Entry.is_flagged(self) -> Bool { @outcome is :flagged(_) }

// A target is booked if there's room for it in the time that's left, and is otherwise told why not.
pub spec fn Outcome.is_fair_to(self, target: Target, year: Year, taken: [Span]) -> Bool {
  opaque

  match self {
    :booked(booking) => calibrators.all.has(booking.calibrator)
    :flagged(problem) => problem.is_true_of(target, year, taken)
      and if are_estimates_sound(target, year, taken) {
        most_room(target, year, taken) < target.exposure()
      }
  }
}

pub spec fn times_of(entries: [Entry]) -> [Span] {
  entries.flat_map(entry => entry.sessions()).map(session => session.span)
}

// Only the targets ahead of it can stand in a target's way.
pub spec fn Entry.is_fair_after(self, ahead: [Entry], year: Year) -> Bool {
  opaque

  taken = times_of(ahead)
  taken.size <= Size.max_items() and @outcome.is_fair_to(@target, year, taken)
}

pub spec fn Outcome.follows_from(self, verdict: Verdict, target: Target) -> Bool {
  match self {
    :booked(booking) => verdict.booking == some(booking) and booking.members.has(target)
    :flagged(problem) => verdict.flags.has(admission.Flag { target, problem })
      and if verdict.booking is some(booking) { not booking.members.has(target) }
  }
}

pub type Plan {
  pub readonly year: Year,
  pub readonly entries: List<Entry>,
  pub readonly sessions: List<Session>,
}
  claim @sessions == @entries.flat_map(entry => entry.sessions())
  // A target is booked just if it's a member of the booking that was made at its group's place.
  claim every i, entry in @entries {
    entry.first <= i and entry.outcome.follows_from(@entries[entry.first].verdict, entry.target)
  }
  claim every entry in @entries {
    if entry.verdict.booking is some(booking) { booking.year == @year }
  }
  // The telescope is never asked to be in two places at once.
  claim every later in 0..@sessions.size {
    every earlier in 0..later { @sessions[earlier].span.is_apart_from(@sessions[later].span) }
  }

pub fn Plan.new(targets: [Target], year: Year) -> Plan {
  // Each target is either flagged, or booked just as it was asked for.
  claim result.year == year and result.entries.size == targets.size
  claim every i, entry in result.entries { entry.target == targets[i] }

  claim every i, entry in result.entries {
    if targets[i].group_key() is none { entry.is_fair_after(result.entries[..i], year) }
  }

  firsts = first_places(targets)
  var entries = List<Entry>(), sessions = List<Session>()
  for at, target in targets {
    first = firsts[at]
    verdict = if first == at {
      admission.settle(members_at(at, targets, firsts), year, sessions.map(session => session.span))
    } else {
      Verdict {}
    }

    outcome = outcome_in(if first == at { verdict } else { entries[first].verdict }, target)
    entry = Entry { target, outcome, first, verdict }
    sessions.extend(entry.sessions())
    entries.push(entry)
  }

  Plan { year, entries, sessions }
}

// For each target, the place of its group's first member.
fn first_places(targets: [Target]) -> List<Size> {
  var by_key = Map<Text, Size>(), places = List<Size>()
  for at, target in targets {
    places.push(if target.group_key() is some(key) { by_key.get_or_insert(key, at) } else { at })
  }

  places
}

fn members_at(first: Size, targets: [Target], firsts: [Size]) -> List<Target> {
  var members = List<Target>()
  for at, target in targets {
    if firsts[at] == first { members.push(target) }
  }

  members
}

fn outcome_in(verdict: Verdict, target: Target) -> Outcome {
  claim result.follows_from(verdict, target)

  if verdict.booking is some(booking) and booking.members.has(target) { return :booked(booking) }
  flag = verdict.flags.first_where(it => it.target == target) else panic("it's booked or flagged")
  :flagged(flag.problem)
}

// There's one for each group and each other target that gets time, in order of priority.
pub fn Plan.bookings(self) -> List<Frozen<Booking>> {
  @entries.filter_map(entry => entry.verdict.booking)
}

// The members of an entry's group that come before it, whether they're booked or not.
pub fn Plan.members_ahead(self, own: Entry) -> List<Entry> {
  place = @entries.find_where(entry => entry.target.id == own.target.id) else @entries.size
  @entries[..place].filter(entry => entry.first == own.first)
}

pub fn Plan.admitted_ahead(self, own: Entry) -> List<Target> {
  @members_ahead(own).filter(entry => not entry.is_flagged()).map(entry => entry.target)
}

// The times that went to the targets ahead of this one.
pub fn Plan.taken_before(self, id: Int) -> List<Span> {
  claim every i, entry in @entries {
    if entry.target.id == id and every ahead in @entries[..i] { ahead.target.id != id } {
      result == times_of(@entries[..i])
    }
  }

  place = @entries.find_where(entry => entry.target.id == id) else @entries.size
  @entries[..place].flat_map(entry => entry.sessions()).map(session => session.span)
}
