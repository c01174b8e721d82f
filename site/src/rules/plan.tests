import codec
import random
import sha256
import ./almanac
import ./calibrators
import ./example
import ./instrument
import ./names { without_names }
import ./outcomes { sum_of, verdict, verdicts }
import ./position { Position, at }
import ./samples { Companion, Crowd, Spot, Wish, group_of, plan_of, proposal_of, sgr_a, singles }
import ./target { Darkness }

test "each kind of unreachable target gets its own reason" {
  expect verdict(sgr_a) == "J1830-3602"
  expect verdict(Target { ..sgr_a, position: at("13:29:53", "+47:11:43") }) == "Too low"
  expect verdict(Target { ..sgr_a, position: at("13:30", "+44:20") }) == "Up too briefly"
  expect verdict(Target { ..sgr_a, receiver: :s_band }) == "No calibrator"
  expect verdict(Target { ..sgr_a, flux: 0.5 }) == "Too faint"
  expect verdict(Target { ..sgr_a, position: at("13:30", "+43"), darkness: :full, season: :spring })
    == "Not up in the dark"
}

// diagnose relies on this, and it would stop being true if a calibrator were added far to the
// north.
test "only darkness can leave a target that has a listed calibrator with no time at all" (
  spot: Spot,
) {
  place = Position { ra: spot.position().ra, dec: at("0", each("+40", "+44", "+44:12", "-75")).dec }
  expect verdict(Target { ..sgr_a, position: place, receiver: :uhf, flux: 0.1 })
    != "Not up in the dark"
}

test "of two targets that want the same nights, the first gets them" {
  deep = Target { ..sgr_a, flux: 2.2, darkness: :full, season: :winter }
  expect verdicts([deep, deep, sgr_a]) == ["J1830-3602", "Crowded out", "J1830-3602"]
}

test "a group of one has the sessions that it had by itself" {
  var proposal = example.galaxies()
  before = plan_of(proposal).sessions
  expect sum_of(without_names(proposal.targets)) == "5158 = 4003 + 494 + 661 in 13"
  proposal.change_target(1, it => it.group = "Radio lobes")
  expect plan_of(proposal).sessions == before

  // Fornax A takes the L band, in which even by itself it has no calibrator within reach.
  proposal.change_target(2, it => it.group = "RADIO LOBES")
  targets = without_names(proposal.targets)
  expect calibrators.all.all(it => almanac.angle_between(it.position, targets[1].position) > 15.0)
  expect verdicts(targets)[1] == "No calibrator"
  expect plan_of(proposal).sessions[..4] == before[..4]
}

test "a group has its first member's place, even if that member is flagged" {
  [low, deep] = group_of("W, 202.5, 47.2; E, 266.4, -29, 2", season: :winter) else panic("two")
  rival = Target { ..deep, id: 9, group: "" }
  expect verdicts([low, rival, deep]) == ["Too low", "Crowded out", "J1830-3602"]
  expect verdicts([rival, low, deep]) == ["J1830-3602", "Too low", "Crowded out"]
}

test "sources at the pole and on the far side of it can be booked" {
  expect verdict(Target { ..sgr_a, position: at("0", "-90") }) == "J1619-8418"
  expect verdict(Target { ..sgr_a, position: at("0", "+90") }) == "Too low"
}

test "no targets make an empty plan" { expect Plan([], 2027).sessions.is_empty() }

test "by the almanac, every session keeps the rules, between whole minutes too" (
  first: Wish,
  second: Wish,
  year: Year,
) {
  planned = Plan([first.target(), second.target(), first.target()], year)
  for entry in planned.entries {
    booking = planned.booking_of(entry) else continue
    for session in booking.sessions {
      expect 0 < session.span.minutes() <= 480
      expect session.span.is_within(entry.target.period(year))
      for part in 0..=7 {
        moment = F64(session.span.from) + F64(session.span.minutes() * part) / 7.0
        expect almanac.elevation(entry.target.position, moment) > 15.0
        expect almanac.elevation(booking.calibrator.position, moment) > 15.3
        expect almanac.angle_to_sun(entry.target.position, moment) > 10.0
        expect almanac.angle_to_sun(booking.calibrator.position, moment) > 10.3
        expect almanac.sun_elevation(moment) < (entry.target.darkness.sun_below else 90.0) + 0.03
      }
    }
  }
}

test "a bright target that's well up, with a calibrator in reach, is never flagged" (
  spot: Spot,
  darkness: Darkness,
  year: Year,
) {
  place = spot.position()
  if place.dec.degrees() > 35.0 or calibrators.near(place, 15).is_empty() { return }
  expect not Plan([Target { position: place, darkness }], year).entries[0].is_flagged()
}

// The Sun passes J0854+2006 early in August, and stays over 10° from this target.
test "a calibrator isn't visited while the Sun is beside it" {
  deep = Target { position: at("09:00", "+30"), flux: 2.8, season: :winter }
  booking = Plan([deep], 2027).bookings().first() else panic("it fits")
  for session in booking.sessions {
    expect almanac.angle_to_sun(booking.calibrator.position, F64(session.span.from)) > 10.0
  }
}

// J1239-1023 is really at 12:39:43, so it rises 43 seconds later than its name says.
test "a session doesn't begin before the real calibrator has risen" {
  deep = Target { position: at("12:30", "-10"), flux: 2.8, darkness: :full, season: :summer }

  booking = Plan([deep], 2027).bookings().first() else panic("it fits")
  expect booking.calibrator.name == "J1239-1023"
  for session in booking.sessions {
    expect almanac.elevation(at("12:39:43", "-10:23:29"), F64(session.span.from)) >= 15.0
  }
}

test "a name changes no session and no flag" (
  crowd: Crowd,
  companions: List<Companion>,
  names: [Text; 6],
) {
  set_time_limit(120s)
  scene = crowd.scene()
  var proposal = proposal_of(scene.ahead + scene.group(companions), year: scene.year)
  before = plan_of(proposal)
  for i, name in names { proposal.rename(i + 1, name) }
  expect proposal.targets.map(it => it.name) == names[..proposal.targets.size]
  after = plan_of(proposal)
  expect after.sessions == before.sessions
  expect after.entries.map(it => it.outcome) == before.entries.map(it => it.outcome)
}

// Six targets in one part of the sky. Some are deep, and some are in a group.
fn varied_targets(seed: Int) -> List<Target> {
  var rng = random.new(u64(seed)), made = List<Target>()
  (hour, degree) = (rng.below(23), rng.below(125) - 90)
  for i in 0..6 {
    wish = Wish {
      spot: Spot {
        hour: hour + rng.below(2),
        minute: rng.below(60),
        degree: degree + rng.below(12),
        arcminute: rng.below(60),
      },
      receiver: instrument.Receiver.all[rng.below(4)],
      depth: 30 + rng.below(if i % 2 == 0 { 20 } else { 1000 }),
      darkness: Darkness.all[rng.below(3)],
      season: calendar.Season.all.get(rng.below(6)),
    }

    made.push(Target { ..wish.target(), group: if rng.below(2) == 0 { "Field" } else { "" } })
  }

  without_names(proposal_of(made).targets)
}

// The number of sessions in these proposals, and a hash of their flags, calibrators and steps.
fn fingerprint(proposals: [List<Target>]) -> (Int, Text) {
  var steps = "", sessions = 0
  for targets in proposals {
    planned = Plan(targets, 2027)
    sessions += planned.sessions.size
    for entry in planned.entries {
      if entry.outcome is :flagged(problem) { steps.add(problem.label()) }
    }

    for booking in planned.bookings() { steps.add(booking.calibrator.name) }
    for session in planned.sessions {
      steps.add("{session.span.from}: {session.steps.map(step => "{step.minutes}").join(" ")}\n")
    }
  }

  (sessions, codec.hex(sha256.sha256(steps))[..16])
}

// These figures came from the version before calibrators could be named.
test "proposals that name no calibrator keep their sessions, step for step" {
  expect fingerprint(List.filled_by(40, seed => varied_targets(seed))) == (1971, "7aea40bdd45dc057")
}

// These figures came from the version before a free time was kept whole.
test "a target that never sets keeps its sessions if nothing breaks up its days" {
  set_time_limit(120s)
  proposals = List.filled_by(60, i => {
    target = Target {
      ..singles("Pole, {i * 7 % 24}:30, -86, {["25", "4", "2"][i % 3]}", season: :winter)[0],
      season: calendar.Season.all.get(i % 5),
      darkness: if i % 4 == 0 { :sun_down } else { :any_time },
    }

    List.filled(1, target)
  })

  expect fingerprint(proposals) == (2080, "dcececb13ca96e13")
}
