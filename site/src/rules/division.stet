// Works out how much of each target's exposure goes in each opening.
import ./calibrators { Calibrator }
import ./instrument { Turn, first_turn, first_visit, turn_across }
import ./openings { Opening, exact_room_in, room_in }
import ./session { Rhythm, rhythm_for }
import ./shares { share_out }
import ./target { Target }

// The minutes that each member gets in one opening. It's empty if the opening isn't used.
pub type Portions = List<Size>

pub spec fn portion_of(portions: [Size], member: Int) -> Int { portions.get(member) else 0 }

pub spec fn total_of(portions: [Size]) -> Int { portions.sum() }

// Whether each member gets just the exposure that it needs.
pub spec fn is_complete(division: [Portions], members: [Target]) -> Bool {
  division.sum(portions => total_of(portions)) == members.sum(target => target.exposure())
    and every member, target in members {
      division.sum(portions => portion_of(portions, member)) == target.exposure()
    }
}

// The portions for each opening. It's none if they haven't room for everything.
pub fn divide(found: [Opening], members: [Target], calibrator: Calibrator) -> List<Portions>? {
  claim if result is some(division) {
    division.size == found.size and is_complete(division, members)
  }

  claim if members is [only] {
    (result is none) == (exact_room_in(found, rhythm_for(only, calibrator)) < only.exposure())
  }

  if members is [only] {
    spread(found, only.exposure(), rhythm_for(only, calibrator))
  } else {
    pack(found, members, calibrator)
  }
}

// Shares one target's exposure among the openings by their size, so that the last isn't left with
// a scrap.
fn spread(found: [Opening], exposure: Int, rhythm: Rhythm) -> List<Portions>? {
  if room_in(found, rhythm) < exposure { return none }
  rooms = found.map(opening => rhythm.exposure_in(opening.span.minutes()))
  share_out(exposure, rooms).map(share => if share == 0 { Portions() } else { [share] })
}

// Fills the longest opening first, and then carries on from where that left off.
fn pack(found: [Opening], members: [Target], calibrator: Calibrator) -> List<Portions>? {
  claim if result is some(division) {
    division.size == found.size and is_complete(division, members)
  }

  var division = List.filled(found.size, Portions())
  var left: List<Size> = members.map(target => target.exposure())
  for at in List.filled_by(found.size, at => at).sorted_by(at => -found[at].span.minutes()) {
    invariant division.size == found.size and left.size == members.size
    invariant division.sum(portions => total_of(portions)) + left.sum()
      == members.sum(target => target.exposure())
    invariant every member, target in members {
      division.sum(portions => portion_of(portions, member)) + left[member] == target.exposure()
    }

    if not division[at].is_empty() { panic("each opening comes once") }
    portions = portions_in(found[at].span.minutes(), left, members, calibrator)
    if portions.all(minutes => minutes == 0) { continue }
    left = less(left, portions)
    division[at] = portions
    if left.all(minutes => minutes == 0) { return division }
  }

  none
}

fn less(left: [Size], portions: [Size]) -> List<Size> {
  require portions.size == left.size
  claim result.size == left.size and result.sum() == left.sum() - portions.sum()
  claim every member, rest in result { rest == left[member] - portions[member] }

  var rest = List<Size>()
  for member, minutes in left { rest.push(minutes - portions[member]) }

  rest
}

// As much of what's left as a session of this length holds. The members go in their order, and the
// last may get only a part.
fn portions_in(length: Int, left: [Size], members: [Target], calibrator: Calibrator) -> Portions {
  var portions = List.filled(left.size, Size(0))
  var tally = Tally {}, last: Size? = none
  for member, wanted in left {
    if wanted == 0 { continue }
    rhythm = rhythm_for(members[member], calibrator)
    hop = last.map(it => turn_across(members[it].degrees_from(members[member])))
    var minutes = min(wanted, max(length - tally.length, 0))
    while minutes > 0 and tally.after(minutes, rhythm, hop).length > length { minutes -= 1 }
    portions[member] = minutes
    if minutes < wanted { break }
    tally = tally.after(minutes, rhythm, hop)
    last = member
  }

  portions
}

// How long a session would be if it ended here. `away` is how long its last round's scans and the
// turns between them last, and `back` is that round's turn back to the calibrator.
data Tally { length: Int = first_turn + first_visit, away: Int = 0, back: Int = 0 }

// Adds one more member's exposure. `hop` is the turn to it from the member before, if there is one.
fn Tally.after(self, exposure: Int, rhythm: Rhythm, hop: Turn?) -> Tally {
  scans = exposure.ceil_div(rhythm.scan)
  apart = Tally {
    length: @length + exposure + scans * rhythm.round_trip(),
    away: exposure / scans,
    back: rhythm.turn,
  }

  turn = hop else return apart
  joined = @away + turn + exposure.ceil_div(scans)
  if joined > rhythm.scan { return apart }

  // Its first scan needs no round of its own, but the turn back is now from here.
  Tally {
    ..apart,
    length: apart.length - rhythm.round_trip() + turn - @back + rhythm.turn,
    away: if scans == 1 { joined } else { apart.away },
  }
}
