// Works out which openings are used, and how much of each member's exposure goes in each.
import ./calibrators { Calibrator }
import ./instrument { turn_across }
import ./openings { Opening, are_apart, room_in }
import ./session { Rhythm, Tally, rhythm_for }
import ./shares { share_out }
import ./target { Target }

// The minutes that each member gets in one session.
pub type Portions = List<Size>

pub data Allotment { opening: Opening, portions: Portions }

pub spec fn portion_of(portions: [Size], member: Int) -> Int { portions.get(member) else 0 }

pub spec fn total_of(portions: [Size]) -> Int { portions.sum() }

// Whether each member gets just the exposure that it needs.
pub spec fn is_complete(division: [Allotment], members: [Target]) -> Bool {
  division.sum(it => total_of(it.portions)) == members.sum(target => target.exposure())
    and every member, target in members {
      division.sum(it => portion_of(it.portions, member)) == target.exposure()
    }
}

pub spec fn is_in_order(division: [Allotment]) -> Bool {
  every later in 0..division.size {
    every earlier in 0..later {
      division[earlier].opening.span.to <= division[later].opening.span.from
    }
  }
}

// Whether its openings are among those found and come by their start. If those are apart, so are
// its own.
pub spec fn is_drawn_from(division: [Allotment], found: [Opening]) -> Bool {
  (every later, it in division {
    found.has(it.opening)
      and every earlier in 0..later { division[earlier].opening.span.from <= it.opening.span.from }
  }) and if are_apart(found) { is_in_order(division) }
}

// Uses as few of the openings as will do. `found` has the best first. It's none if they haven't
// room for everything.
pub fn divide(found: [Opening], members: [Target], calibrator: Calibrator) -> List<Allotment>? {
  claim if result is some(division) {
    is_complete(division, members) and is_drawn_from(division, found)
  }

  claim if members is [only] {
    (result is none) == (room_in(found, rhythm_for(only, calibrator)) < only.exposure())
  }

  if members is [only] {
    spread(found, only.exposure(), rhythm_for(only, calibrator))
  } else {
    pack(found, members, calibrator)
  }
}

// Shares one target's exposure among the openings by their size, so that the last isn't left with
// a scrap.
fn spread(found: [Opening], exposure: Int, rhythm: Rhythm) -> List<Allotment>? {
  proved require exposure >= 0
  claim (result is none) == (room_in(found, rhythm) < exposure)
  claim if result is some(division) {
    is_drawn_from(division, found)
      and division.sum(it => total_of(it.portions)) == exposure
      and division.sum(it => portion_of(it.portions, 0)) == exposure
  }

  if room_in(found, rhythm) < exposure { return none }
  var count: Size = 0, room = 0
  while room < exposure {
    room += rhythm.exposure_in(found[count].span.minutes())
    count += 1
  }

  used = found[..count].sorted_by(opening => opening.span.from)
  shares = share_out(exposure, used.map(opening => rhythm.exposure_in(opening.span.minutes())))
  all: List<Portions> = shares.map(share => [share])
  prove all.map(portions => total_of(portions)) == shares
  prove all.map(portions => portion_of(portions, 0)) == shares
  allot(used, all)
}

// Fills the longest opening first, and then carries on from where that left off.
fn pack(found: [Opening], members: [Target], calibrator: Calibrator) -> List<Allotment>? {
  claim if result is some(division) {
    is_complete(division, members) and is_drawn_from(division, found)
  }

  longest = found.sorted_by(opening => -opening.span.minutes())
  all = try fill_in_turn(longest, members, calibrator)

  // Of equally long ones, the earlier gets the members that are earlier in the list.
  used = longest[..all.size].sorted_by(it => (-it.span.minutes(), it.span.from))
  allot(used, all)
}

// Pairs each opening with its portions, and puts them in order of time.
fn allot(used: [Opening], all: [Portions]) -> List<Allotment> {
  proved require used.size == all.size
  claim is_drawn_from(result, used)
  claim result.sum(it => total_of(it.portions)) == all.sum(portions => total_of(portions))
  claim every member: Int {
    result.sum(it => portion_of(it.portions, member))
      == all.sum(portions => portion_of(portions, member))
  }

  List
    .filled_by(used.size, at => Allotment { opening: used[at], portions: all[at] })
    .sorted_by(it => it.opening.span.from)
}

// The portions for each opening, up to the one that takes the last of the exposure.
fn fill_in_turn(found: [Opening], members: [Target], calibrator: Calibrator) -> List<Portions>? {
  claim if result is some(all) {
    all.size <= found.size
      and all.sum(portions => total_of(portions)) == members.sum(target => target.exposure())
      and every member, target in members {
        all.sum(portions => portion_of(portions, member)) == target.exposure()
      }
  }

  var all = List<Portions>()
  var left: List<Size> = members.map(target => target.exposure())
  for at, opening in found {
    invariant all.size == at and left.size == members.size
    invariant all.sum(portions => total_of(portions)) + left.sum()
      == members.sum(target => target.exposure())
    invariant every member, target in members {
      all.sum(portions => portion_of(portions, member)) + left[member] == target.exposure()
    }

    portions = portions_in(opening.span.minutes(), left, members, calibrator)
    left = less(left, portions)
    all.push(portions)
    if left.all(minutes => minutes == 0) { return all }
  }

  none
}

fn less(left: [Size], portions: [Size]) -> List<Size> {
  require portions.size == left.size
  claim result.size == left.size and result.sum() == left.sum() - portions.sum()
  claim every member, rest in result { rest == left[member] - portions[member] }

  var rest = List<Size>()
  for member, minutes in left { rest.push(minutes - portions[member]) }

  rest
}

// As much of what's left as a session of this length holds. The members go in their order, and the
// last may get only a part.
fn portions_in(length: Int, left: [Size], members: [Target], calibrator: Calibrator) -> Portions {
  var portions = List.filled(left.size, Size(0))
  var tally = Tally {}, last: Size? = none
  for member, wanted in left {
    if wanted == 0 { continue }
    rhythm = rhythm_for(members[member], calibrator)
    hop = last.map(it => turn_across(members[it].degrees_from(members[member])))
    var minutes = min(wanted, max(length - tally.length, 0))
    while minutes > 0 and tally.after(minutes, rhythm, hop).length > length { minutes -= 1 }
    portions[member] = minutes
    if minutes < wanted { break }
    tally = tally.after(minutes, rhythm, hop)
    last = member
  }

  portions
}
