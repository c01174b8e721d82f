// One sitting at the telescope. It turns to the calibrator and takes a long look. Then come rounds
// of one or more scans, so that every scan has a visit to the calibrator on each side.
import ./calendar { Minute, Span }
import ./calibrators { Calibrator }
import ./instrument { Turn, first_turn, first_visit, later_visit, short_turn, turn_across }
import ./target { Target }

pub table Activity | label: Str {
  exposure         | "Exposure"
  calibration      | "Calibration"
  turning          | "Turning"
}

// A scan's `member` is the place of its target among those that are booked together.
pub data Step { activity: Activity, minutes: Int, member: Size? = none }

fn Step.minutes_of(self, activity: Activity) -> Int {
  if @activity == activity { @minutes } else { 0 }
}

fn Step.is_on(self, member: Int) -> Bool { @member is some(own) and own == member }

fn Step.minutes_on(self, member: Int) -> Int {
  if @is_on(member) { @minutes } else { 0 }
}

// The longest that a scan may be, and the time that it takes to turn to or from the calibrator.
pub data Rhythm { scan: Int, turn: Turn } where scan >= 1

pub fn rhythm_for(target: Target, calibrator: Calibrator) -> Rhythm {
  Rhythm { scan: target.receiver.scan, turn: turn_across(calibrator.degrees_from(target.position)) }
}

// What a round of one scan costs besides its exposure.
pub fn Rhythm.round_trip(self) -> Int { 2 * @turn + later_visit }

// How long a session with this much exposure of one target lasts.
pub fn Rhythm.length_for(self, exposure: Int) -> Int {
  first_turn + first_visit + exposure + exposure.ceil_div(@scan) * @round_trip()
}

// The most exposure that fits in a session of this length.
pub fn Rhythm.exposure_in(self, length: Int) -> Size {
  claim every exposure: Size {
    if exposure >= 1 { (@length_for(exposure) <= length) == (exposure <= result) }
  }

  claim result == @exact_exposure_in(length)

  spare = max(length - first_turn - first_visit, 0)
  cycle = @scan + @round_trip()
  spare / cycle * @scan + max(spare % cycle - @round_trip(), 0)
}

// The same for proofs, whose sums can't use a function that might overflow.
pub spec fn Rhythm.exact_exposure_in(self, length: Int) -> Int {
  opaque

  spare = max(length - first_turn - first_visit, 0)
  round_trip = 2 * @turn + later_visit
  spare / (@scan + round_trip) * @scan + max(spare % (@scan + round_trip) - round_trip, 0)
}

pub type Session {
  pub readonly span: Span,
  pub readonly steps: List<Step>,
  pub readonly exposure: Int,
  pub readonly calibration: Int,
  pub readonly turning: Int,
}
  // The steps fill the session, with no minute left over.
  claim @span.to - @span.from == @exposure + @calibration + @turning
  claim @exposure == @steps.sum(step => step.minutes_of(:exposure))
  claim @calibration == @steps.sum(step => step.minutes_of(:calibration))
  claim @turning == @steps.sum(step => step.minutes_of(:turning))
  // After the opening turn and visit, it's all rounds, and it ends with the last one's visit.
  claim are_in_turn(@steps) and @steps.size > 2 and @steps[@steps.size - 1].activity == :calibration

// Each scan or visit follows a turn, and no turn leads back to where it began. So a target that's
// by itself has a visit just before and just after each scan.
spec fn are_in_turn(steps: [Step]) -> Bool {
  steps.size >= 2 and steps.size % 2 == 0 and every place, step in steps {
    step.minutes >= 1
      and (step.activity == :turning) == (place % 2 == 0)
      and (step.activity == :exposure) == (step.member is not none)
      and (if place == 0 { step.minutes == first_turn })
      and (if place == 1 {
        step.activity == :calibration and step.minutes == first_visit
      })
      and (if place > 1 and step.activity == :calibration { step.minutes == later_visit })
      and if place > 1 and place % 2 == 1 { step.member != steps[place - 2].member }
  }
}

// The minutes from one member to another, where none stands for the calibrator.
fn turn_between(from: Size?, to: Size?, members: [Target], calibrator: Calibrator) -> Turn {
  turn_across(match (from, to) {
    (some(one), some(other)) => members[one].degrees_from(members[other])
    (some(one), none) | (none, some(one)) => calibrator.degrees_from(members[one].position)
    (none, none) => 0.0
  })
}

// Each turn after the first is as long as its distance calls for.
pub spec fn turns_suit(steps: [Step], members: [Target], calibrator: Calibrator) -> Bool {
  (every step in steps {
    if step.member is some(member) { member < members.size }
  })
    and every place in 2..steps.size - 1 {
      if steps[place].activity == :turning {
        steps[place].minutes == match (steps[place - 1].member, steps[place + 1].member) {
          (some(one), some(other)) => turn_over(members[one].degrees_from(members[other]))
          (some(one), none) | (none, some(one)) =>
            turn_over(calibrator.degrees_from(members[one].position))
          (none, none) => 0
        }
      }
    }
}

spec fn turn_over(degrees: F64) -> Int {
  if degrees <= short_turn { 1 } else { 2 }
}

// From the start of one scan to the end of another, with no visit between, is never over `longest`.
pub spec fn rounds_are_within(steps: [Step], longest: Int) -> Bool {
  every last in 0..steps.size {
    every first in 0..=last {
      if are_in_one_round(steps, first, last) {
        steps[first..last + 1].sum(step => step.minutes) <= longest
      }
    }
  }
}

pub spec fn are_in_one_round(steps: [Step], first: Int, last: Int) -> Bool {
  0 <= first <= last < steps.size
    and steps[first].activity == :exposure
    and steps[last].activity == :exposure
    and every place in first..last { steps[place].activity != :calibration }
}

// Whether it keeps the instrument's figures for these targets, and the request isn't padded.
pub spec fn Session.suits(self, members: [Target], calibrator: Calibrator) -> Bool {
  opaque

  first = members.first() else return false
  longest = first.receiver.scan
  turns_suit(@steps, members, calibrator)
    and rounds_are_within(@steps, longest)
    and (every member in 0..members.size {
      @steps.count(step => step.is_on(member)) == @exact_exposure_of(member).ceil_div(longest)
    })
    and if members.size == 1 {
      rounds = @exposure.ceil_div(longest)
      @calibration == first_visit + rounds * later_visit
        and @turning == first_turn + rounds * 2 * turn_over(calibrator.degrees_from(first.position))
    }
}

// Data that's taken without a visit on each side can't be calibrated.
pub proof fn no_scan_goes_uncalibrated(session: Session) {
  claim any step in session.steps { step.activity == :exposure }
  claim every place, step in session.steps {
    if step.activity == :exposure {
      (any before in 0..place { session.steps[before].activity == :calibration })
        and any after in place + 1..session.steps.size {
          session.steps[after].activity == :calibration
        }
    }
  }
}

pub fn Session.scans(self) -> Int { @steps.count(step => step.activity == :exposure) }

pub fn Session.exposure_of(self, member: Int) -> Int {
  claim result == @exact_exposure_of(member)

  @steps.sum(step => step.minutes_on(member))
}

// The same for proofs.
pub spec fn Session.exact_exposure_of(self, member: Int) -> Int {
  @steps.sum(step => step.minutes_on(member))
}

// How long a session would be if it ended here. It's a quick sum of what a Tour plays out, and
// Tour.add_exposure is proved to agree with it. `away` is as in a Tour, and `back` is the last
// round's turn back to the calibrator.
pub data Tally { length: Int = first_turn + first_visit, away: Int = 0, back: Int = 0 }

// Adds one more member's exposure. `hop` is the turn to it from the member before, if there is one.
pub fn Tally.after(self, exposure: Int, rhythm: Rhythm, hop: Turn?) -> Tally {
  scans = exposure.ceil_div(rhythm.scan)
  apart = Tally {
    length: @length + exposure + scans * rhythm.round_trip(),
    away: exposure / scans,
    back: rhythm.turn,
  }

  turn = hop else return apart
  joined = @away + turn + exposure.ceil_div(scans)
  if joined > rhythm.scan { return apart }

  // Its first scan needs no round of its own, but the turn back is now from here.
  Tally {
    ..apart,
    length: apart.length - rhythm.round_trip() + turn - @back + rhythm.turn,
    away: if scans == 1 { joined } else { apart.away },
  }
}

// A session's steps so far. `away` is how long the current round's scans, and the turns between
// them, have lasted.
type Tour { members: [Target], calibrator: Calibrator, steps: List<Step>, away: Int }
  claim @members.size >= 1 and are_in_turn(@steps)
  claim turns_suit(@steps, @members, @calibrator)
  claim rounds_are_within(@steps, @members[0].receiver.scan)
  claim every first in 0..@steps.size {
    if are_in_one_round(@steps, first, @steps.size - 1) {
      @steps[first..].sum(step => step.minutes) <= @away
    }
  }
  // With one member, each scan costs a turn out and, once its round ends, a turn back and a visit.
  claim if @members.size == 1 {
    scans = @steps.count(step => step.is_on(0))
    ended = if @steps[@steps.size - 1].member is none { scans } else { scans - 1 }
    turn = turn_over(@calibrator.degrees_from(@members[0].position))
    @steps.sum(step => step.minutes_of(:calibration)) == first_visit + ended * later_visit
      and @steps.sum(step => step.minutes_of(:turning)) == first_turn + (scans + ended) * turn
  }

// Whether it's the earlier tour with these scans of one member added, and no others.
spec fn Tour.adds_to(self, earlier: Tour, member: Int, scans: Int, minutes: Int) -> Bool {
  identical(@members, earlier.members)
    and @calibrator == earlier.calibrator
    and @steps.sum(step => step.minutes_of(:exposure))
      == earlier.steps.sum(step => step.minutes_of(:exposure)) + minutes
    and every other in 0..@members.size {
      @scans_of(other) == earlier.scans_of(other) + (if other == member { scans } else { 0 })
        and @minutes_on(other)
          == earlier.minutes_on(other) + if other == member { minutes } else { 0 }
    }
}

spec fn Tour.scans_of(self, member: Int) -> Int { @steps.count(step => step.is_on(member)) }
spec fn Tour.minutes_on(self, member: Int) -> Int { @steps.sum(step => step.minutes_on(member)) }

spec fn Tour.minutes(self) -> Int { @steps.sum(step => step.minutes) }

spec fn Tour.is_tallied_by(self, tally: Tally) -> Bool {
  last = @steps[@steps.size - 1].member else return tally.length == @minutes()
  tally.away == @away
    and tally.back == turn_between(last, none, @members, @calibrator)
    and tally.length == @minutes() + tally.back + later_visit
}

spec fn Tour.hop_to(self, member: Size) -> Turn? {
  last = try @pointing()
  turn_between(last, member, @members, @calibrator)
}

fn Tour.longest_scan(self) -> Int { @members[0].receiver.scan }

// Where the dishes point: at a member, or else at the calibrator.
fn Tour.pointing(self) -> Size? { @steps[@steps.size - 1].member }

fn Tour.turn_to(self, to: Size?) -> Step {
  Step { activity: :turning, minutes: turn_between(@pointing(), to, @members, @calibrator) }
}

fn Tour.end_round(edit self) {
  proved require @pointing() is not none
  claim @pointing() is none and @steps.size > 2 and @adds_to(old self, 0, 0, 0)
  claim @minutes() == old @minutes() + old @turn_to(none).minutes + later_visit

  turn = @turn_to(none)
  @steps.push(turn)
  @steps.push(Step { activity: :calibration, minutes: later_visit })
  @away = 0
}

// How long the round would be with this scan in it.
fn Tour.away_with(self, member: Size, minutes: Int) -> Int {
  if @pointing() is none { minutes } else { @away + @turn_to(member).minutes + minutes }
}

fn Tour.add_to_round(edit self, member: Size, minutes: Int) {
  proved require member < @members.size and minutes >= 1 and @pointing() != some(member)
  proved require @away_with(member, minutes) <= @longest_scan()
  claim @pointing() == some(member) and @adds_to(old self, member, 1, minutes)
  claim @minutes() == old @minutes() + old @turn_to(member).minutes + minutes
  claim @away == old @away_with(member, minutes)

  (turn, away) = (@turn_to(member), @away_with(member, minutes))
  @steps.push(turn)
  @steps.push(Step { activity: :exposure, minutes, member })
  @away = away

  spec (before, size) = (old @steps, old @steps.size)
  prove every first in 0..size + 2 {
    if are_in_one_round(@steps, first, size + 1) {
      @steps[first..].sum(step => step.minutes) <= away
    }
  } by {
    if first < size and are_in_one_round(@steps, first, size + 1) {
      prove are_in_one_round(before, first, size - 1)
      prove @steps[first..].sum(step => step.minutes)
        == before[first..].sum(step => step.minutes) + turn.minutes + minutes
    }
  }

  prove every last in 0..size {
    every first in 0..=last {
      identical(@steps[first..last + 1], before[first..last + 1])
        and are_in_one_round(@steps, first, last) == are_in_one_round(before, first, last)
    }
  }
}

// The scans are as even as whole minutes allow. Each joins the current round if it fits whole,
// which two of one member's never would.
fn Tour.add_exposure(edit self, member: Size, exposure: Size) {
  proved require member < @members.size
  claim @adds_to(old self, member, exposure.ceil_div(@longest_scan()), exposure)
  claim if exposure > 0 or old @pointing() is not none { @pointing() is not none }

  // The exposure is divided among sessions by a Tally, so that has to keep up with the steps.
  spec rhythm = Rhythm {
    scan: old @longest_scan(),
    turn: old turn_between(member, none, @members, @calibrator),
  }

  spec hop = old @hop_to(member)
  spec is_new = exposure > 0 and old @pointing() != some(member)
  claim every tally: Tally {
    if is_new
        and (old self).is_tallied_by(tally)
        and tally.after(exposure, rhythm, hop) returns next {
      @is_tallied_by(next)
    }
  }

  scans = exposure.ceil_div(@longest_scan())
  if scans == 0 { return }

  // Only the first scan may join a round. `lead_in` is how far into the session that scan starts.
  spec round_trip = 2 * rhythm.turn + later_visit
  spec first_scan = exposure.ceil_div(scans)
  spec last_scan = exposure / scans
  prove first_scan <= @longest_scan()
  spec joins = @away_with(member, first_scan) <= @longest_scan()
  spec first_away = if joins { @away_with(member, first_scan) } else { first_scan }
  spec lead_in = @minutes()
    + if joins {
      @turn_to(member).minutes
    } else {
      @turn_to(none).minutes + later_visit + rhythm.turn
    }

  var left: Int = exposure, scans_left: Int = scans
  while scans_left > 0 {
    invariant 0 <= scans_left <= left <= scans_left * @longest_scan()
    invariant @adds_to(old self, member, scans - scans_left, exposure - left)
    invariant if scans_left < scans or old @pointing() is not none { @pointing() is not none }
    invariant last_scan * scans_left <= left <= last_scan * scans_left + max(scans_left - 1, 0)
    invariant if scans_left == scans { identical(self, old self) and left == exposure }
    invariant if is_new and scans_left < scans {
      @pointing() == some(member)
        and @minutes() + round_trip == lead_in + exposure - left + (scans - scans_left) * round_trip
        and if scans_left == 0 {
          @away == if scans == 1 { first_away } else { last_scan }
        }
    }

    spec before = @minutes()
    scan = left.ceil_div(scans_left)
    if @pointing() == some(member) or @away_with(member, scan) > @longest_scan() { @end_round() }
    @add_to_round(member, scan)
    prove if is_new {
      @minutes() == scan + if scans_left == scans { lead_in } else { before + round_trip }
    }

    left -= scan
    scans_left -= 1
  }

  prove every tally: Tally {
    if is_new
        and (old self).is_tallied_by(tally)
        and tally.after(exposure, rhythm, hop) returns next {
      next.length == lead_in - rhythm.turn + exposure + scans * round_trip
    }
  } by {
    if is_new and (old self).is_tallied_by(tally) {
      prove joins == (hop is not some(turn) or tally.away + turn + first_scan <= rhythm.scan)
    }
  }
}

// Gives each member its exposure, in their order. The session is put in the window, with its middle
// as near to `best` as can be.
pub fn Session.new(
  window: Span,
  best: Minute,
  exposures: [Size],
  members: [Target],
  calibrator: Calibrator,
) -> Session {
  require exposures.size == members.size and exposures.any(exposure => exposure > 0)
  claim result.span.is_within(window) and result.suits(members, calibrator)
  claim result.exposure == exposures.sum()
  claim every member, exposure in exposures { result.exact_exposure_of(member) == exposure }

  var tour = Tour {
    members,
    calibrator,
    steps: [
      Step { activity: :turning, minutes: first_turn },
      Step { activity: :calibration, minutes: first_visit },
    ],
    away: 0,
  }

  for member, exposure in exposures {
    invariant identical(tour.members, members) and tour.calibrator == calibrator
    invariant tour.steps.sum(step => step.minutes_of(:exposure)) == exposures[..member].sum()
    invariant every other in 0..members.size {
      given = if other < member { exposures[other] } else { 0 }
      tour.minutes_on(other) == given
        and tour.scans_of(other) == given.ceil_div(members[0].receiver.scan)
    }

    invariant if any earlier in 0..member { exposures[earlier] > 0 } { tour.pointing() is not none }

    tour.add_exposure(member, exposure)
  }

  tour.end_round()
  prove every member, given in exposures {
    tour.minutes_on(member) == given
      and tour.scans_of(member) == given.ceil_div(members[0].receiver.scan)
  }

  prove if members.size == 1 {
    exposures.sum() == exposures[0]
      and tour.scans_of(0) == exposures[0].ceil_div(members[0].receiver.scan)
  }

  exposure = tour.steps.sum(step => step.minutes_of(:exposure))
  calibration = tour.steps.sum(step => step.minutes_of(:calibration))
  turning = tour.steps.sum(step => step.minutes_of(:turning))
  Session {
    span: window.part_near(best, exposure + calibration + turning),
    steps: tour.steps,
    exposure,
    calibration,
    turning,
  }
}
