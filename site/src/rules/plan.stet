// Books every target of a proposal, in order of priority, or says why it can't be.
import ./admission { Verdict }
import ./booking { Booking, is_free }
import ./calendar { Span, Year }
import ./problem { Problem }
import ./session { Session }
import ./target { Target }

pub type Outcome = booked | flagged(Problem)

pub data Entry {
  target: Target,
  outcome: Outcome,
  // The place in the list of its group's first member, which is its own if it has no group.
  first: Size,
  // What was settled at this place. That's a whole group at its first member, and nothing at the
  // others, so that a shared session is counted once.
  verdict: Verdict,
}

// The sessions that were booked at this place in the list.
pub fn Entry.sessions(self) -> [Session] {
  if @verdict.booking is some(booking) { booking.sessions[..] } else { [] }
}

pub fn Entry.is_flagged(self) -> Bool { @outcome is :flagged(_) }

pub spec fn times_of(entries: [Entry]) -> [Span] {
  entries.flat_map(entry => entry.sessions()).map(session => session.span)
}

pub spec fn Outcome.follows_from(self, verdict: Verdict, target: Target) -> Bool {
  match self {
    :booked => verdict.booked().has(target)
    :flagged(problem) =>
      verdict.flags.has(admission.Flag { target, problem }) and not verdict.booked().has(target)
  }
}

pub type Plan {
  pub readonly year: Year,
  pub readonly entries: List<Entry>,
  pub readonly sessions: List<Session>,
}
  claim @sessions == @entries.flat_map(entry => entry.sessions())
  // A target is booked just if it's a member of the booking that was made at its group's place.
  claim every i, entry in @entries {
    entry.first <= i and entry.outcome.follows_from(@entries[entry.first].verdict, entry.target)
  }
  claim every entry in @entries {
    entry.verdict.year == @year
      and if entry.verdict.booking is some(booking) {
        booking.year == @year and booking.has_allowed_calibrator()
      }
  }
  // The telescope is never asked to be in two places at once.
  claim every later in 0..@sessions.size {
    every earlier in 0..later { @sessions[earlier].span.is_apart_from(@sessions[later].span) }
  }

pub fn Plan.new(targets: [Target], year: Year) -> Plan {
  // Each target is either flagged, or booked just as it was asked for.
  claim result.year == year and result.entries.size == targets.size
  claim every i, entry in result.entries { entry.target == targets[i] }

  // Only what was booked ahead of it can stand in the way of a target or a group. Verdict's claims
  // say that its flags are fair, given those times.
  claim every i, entry in result.entries {
    if not entry.verdict.flags.is_empty() { entry.verdict.taken == times_of(result.entries[..i]) }
  }

  // A group is settled once, at its first member's place, and books no one but its members.
  claim every i, entry in result.entries { entry.is_in_place(i, targets) }

  firsts = first_places(targets)
  var entries = List<Entry>(), sessions = List<Session>()
  for at in 0..targets.size {
    invariant entries.size == at and sessions == entries.flat_map(entry => entry.sessions())
    invariant every i, entry in entries {
      entry.target == targets[i] and entry.is_in_place(i, targets)
    }

    invariant every i, entry in entries {
      if not entry.verdict.flags.is_empty() { entry.verdict.taken == times_of(entries[..i]) }
    }

    entry = next_entry(entries, targets, firsts, year, sessions.map(session => session.span))
    spec ahead = entries
    sessions.extend(entry.sessions())
    entries.push(entry)
    prove every i in 0..=at { identical(entries[..i], ahead[..i]) }
  }

  Plan { year, entries, sessions }
}

// The entry for the target that comes after those ahead.
fn next_entry(
  ahead: [Entry],
  targets: [Target],
  firsts: [Size],
  year: Year,
  taken: [Span],
) -> Entry {
  proved require ahead.size < targets.size and firsts.size == targets.size
  proved require every i, first in firsts { is_first_of(first, i, targets) }
  claim result.target == targets[ahead.size] and result.is_in_place(ahead.size, targets)
  claim result.verdict.year == year
  claim if not result.verdict.flags.is_empty() { result.verdict.taken == taken }
  claim result.first <= ahead.size
    and result.outcome.follows_from(
      if result.first == ahead.size { result.verdict } else { ahead[result.first].verdict },
      result.target,
    )
  claim if result.verdict.booking is some(booking) {
    booking.year == year and booking.has_allowed_calibrator()
  }

  claim every session in result.sessions() { is_free(session.span, taken) }

  (target, first) = (targets[ahead.size], firsts[ahead.size])
  if first < ahead.size {
    outcome = outcome_in(ahead[first].verdict, target)
    return Entry { target, outcome, first, verdict: Verdict.empty(year) }
  }

  verdict = admission.settle(members_at(first, targets, firsts), year, taken)
  Entry { target, outcome: outcome_in(verdict, target), first, verdict }
}

pub spec fn Entry.is_in_place(self, place: Int, targets: [Target]) -> Bool {
  opaque

  is_first_of(@first, place, targets)
    and (if targets[place].group_key() is none {
      if @verdict.booking is none {
        @verdict.flags.size == 1
      } else {
        @verdict.booked() == [targets[place]]
      }
    })
    and every member in @verdict.booked() {
      @first == place
        and any at, target in targets { target == member and is_first_of(place, at, targets) }
    }
}

pub spec fn is_first_of(first: Int, place: Int, targets: [Target]) -> Bool {
  key = targets[place].group_key()
  if key is none { return first == place }
  0 <= first <= place
    and targets[first].group_key() == key
    and every earlier in 0..first { targets[earlier].group_key() != key }
}

// For each target, the place of its group's first member.
fn first_places(targets: [Target]) -> List<Size> {
  claim result.size == targets.size and every i, first in result { is_first_of(first, i, targets) }

  var by_key = Map<Text, Size>(), places = List<Size>()
  for at, target in targets {
    invariant places.size == at and every i, first in places { is_first_of(first, i, targets) }
    invariant every key, first in by_key {
      first < at and targets[first].group_key() == some(key) and is_first_of(first, first, targets)
    }

    invariant every earlier in targets[..at] {
      if earlier.group_key() is some(key) { by_key.has(key) }
    }

    places.push(if target.group_key() is some(key) { by_key.get_or_insert(key, at) } else { at })
  }

  places
}

fn members_at(first: Size, targets: [Target], firsts: [Size]) -> List<Target> {
  require first < targets.size and firsts.size == targets.size
  spec is_alone = every at, its_first in firsts { (its_first == first) == (at == first) }
  claim if is_alone { result == [targets[first]] }
  claim every member in result {
    any at, target in targets { target == member and firsts[at] == first }
  }

  var members = List<Target>()
  for at, target in targets {
    if firsts[at] == first { members.push(target) }
  }

  members
}

fn outcome_in(verdict: Verdict, target: Target) -> Outcome {
  claim result.follows_from(verdict, target)

  if verdict.booking is some(booking) and booking.members.has(target) { return :booked }
  flag = verdict.flags.first_where(it => it.target == target) else panic("it's booked or flagged")
  :flagged(flag.problem)
}

// It's none if the target is flagged, even if the rest of its group is booked.
pub fn Plan.booking_of(self, entry: Entry) -> Booking? {
  if entry.is_flagged() { none } else { @entries[entry.first].verdict.booking }
}

// There's one for each group and each other target that gets time, in order of priority.
pub fn Plan.bookings(self) -> List<Booking> { @entries.filter_map(entry => entry.verdict.booking) }

// The members of an entry's group that come before it, whether they're booked or not.
pub fn Plan.members_ahead(self, own: Entry) -> List<Entry> {
  place = @entries.find_where(entry => entry.target.id == own.target.id) else @entries.size
  @entries[..place].filter(entry => entry.first == own.first)
}

pub fn Plan.admitted_ahead(self, own: Entry) -> List<Target> {
  @members_ahead(own).filter(entry => not entry.is_flagged()).map(entry => entry.target)
}

// The times that went to the targets ahead of this one.
pub fn Plan.taken_before(self, id: Int) -> List<Span> {
  claim every i, entry in @entries {
    if entry.target.id == id and every ahead in @entries[..i] { ahead.target.id != id } {
      result == times_of(@entries[..i])
    }
  }

  place = @entries.find_where(entry => entry.target.id == id) else @entries.size
  @entries[..place].flat_map(entry => entry.sessions()).map(session => session.span)
}
