// Single changes that would let a flagged target be observed.
import ./admission { admit, has_room }
import ./calendar { Span, Year }
import ./exposure
import ./instrument { Receiver }
import ./party { party_of, with_member }
import ./plan { Entry, Plan }
import ./problem { most_room }
import ./target { Darkness, Target }

pub data Remedy { key label: Text, target: Target }

// The changes that would clear this entry's flag.
pub fn for_flag(entry: Entry, planned: Plan) -> List<Remedy> {
  (target, year) = (entry.target, planned.year)
  taken = planned.entries[entry.first].verdict.taken
  ahead = planned.members_ahead(entry)
  if ahead.is_empty() { return find(target, year, taken) }
  leave_group(target, year, planned.taken_before(target.id))
    + find_in_group(target, ahead, year, taken)
}

// This is for a target that has no group, or is the first of one.
fn find(target: Target, year: Year, taken: [Span]) -> List<Remedy> {
  // There's room for each, so by Plan.new's claim it's booked wherever the estimates are sound.
  claim every remedy in result {
    most_room(remedy.target, year, taken) >= remedy.target.exposure()
  }

  // It's still the same source, at the same significance.
  claim every remedy in result {
    remedy.target.id == target.id
      and remedy.target.position == target.position
      and remedy.target.sigma == target.sigma
  }

  smallest_that_work(
    changes_of_setting(target) + [brighter(target, year, taken)],
    changed => most_room(changed, year, taken) >= changed.exposure(),
  )
}

// It would then be booked at its own place in the list, which is after its group's.
fn leave_group(target: Target, year: Year, taken: [Span]) -> List<Remedy> {
  claim result.is_empty() == (most_room(target, year, taken) < target.exposure())

  if most_room(target, year, taken) < target.exposure() { return [] }
  [Remedy { label: "Take it out of the group", target: Target { ..target, group: "" } }]
}

// `ahead` has the members that come before it, which a change of setting reaches too.
fn find_in_group(target: Target, ahead: [Entry], year: Year, taken: [Span]) -> List<Remedy> {
  booked = ahead.filter(entry => not entry.is_flagged()).map(entry => entry.target)
  settings = smallest_that_work(changes_of_setting(target), changed => {
    // It mustn't get in by putting out a member that comes before it. The first test is the
    // quicker, and the second allows for any flagged members that the change would let in.
    kept = booked.map(member => member.following(changed))
    if not has_room(with_member(party_of(kept, year), changed, year), taken) { return false }
    members = ahead.map(entry => entry.target.following(changed)) + [changed]
    admit(members, year, taken, party => has_room(party, taken)).flags
      .all(flag => flag.target != changed and not kept.has(flag.target))
  })

  // It's the last to be fitted in, so every notch above one that fits does too.
  others = party_of(booked, year)
  place = exposure.notches.partition_point(
    flux => not has_room(with_member(others, Target { ..target, flux }, year), taken)
  )
  settings + settle_for(target, exposure.notches.get(place))
}

// Of each kind of change, only the smallest that works is offered.
fn smallest_that_work(kinds: [List<Remedy>], works: fn(Target) -> Bool) -> List<Remedy> {
  kinds.filter_map(remedies => remedies.first_where(remedy => works(remedy.target)))
}

// A kind of change for each setting that a group shares. The smallest of a kind comes first.
fn changes_of_setting(target: Target) -> List<List<Remedy>> {
  [page_chooses(target), whole_year(target), more_light(target), other_bands(target)]
}

fn page_chooses(target: Target) -> List<Remedy> {
  if target.calibrator is :blank { return [] }
  [Remedy { label: "Let the page choose", target: Target { ..target, calibrator: :blank } }]
}

fn whole_year(target: Target) -> List<Remedy> {
  if target.season is none { return [] }
  [Remedy { label: "Use the whole year", target: Target { ..target, season: none } }]
}

fn more_light(target: Target) -> List<Remedy> {
  twilight = Remedy { label: "Allow twilight", target: Target { ..target, darkness: :sun_down } }
  daylight = Remedy { label: "Allow daylight", target: Target { ..target, darkness: :any_time } }
  match target.darkness {
    :full => [twilight, daylight]
    :sun_down => [daylight]
    :any_time => []
  }
}

// The hydrogen line is at one frequency, so no other receiver can stand in for it.
fn other_bands(target: Target) -> List<Remedy> {
  if target.receiver == :hydrogen { return [] }
  [Receiver.l_band, Receiver.uhf]
    .filter(receiver => receiver != target.receiver)
    .map(receiver => Remedy {
      label: "Use the {receiver.label}",
      target: Target { ..target, receiver },
    })
}

fn brighter(target: Target, year: Year, taken: [Span]) -> List<Remedy> {
  room = most_room(target, year, taken)
  settle_for(
    target,
    exposure.notches.first_where(notch => Target { ..target, flux: notch }.exposure() <= room),
  )
}

fn settle_for(target: Target, notch: exposure.Flux?) -> List<Remedy> {
  flux = notch else return []
  [Remedy { label: "Settle for {exposure.flux_text(flux)}", target: Target { ..target, flux } }]
}
