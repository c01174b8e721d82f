import codec
import random
import sha256
import ./almanac
import ./budget
import ./calibrators
import ./example
import ./instrument
import ./names { without_names }
import ./outcomes { verdict, verdicts }
import ./position { Position, at }
import ./samples {
  Companion, Crowd, PolarDegree, Spot, Wish, choice, naming, plan_of, proposal_of, sgr_a, singles,
}
import ./target { Darkness }

test "each kind of unreachable target gets its own reason" {
  expect verdict(sgr_a) == "J1830-3602"
  expect verdict(Target { ..sgr_a, position: at("13:29:53", "+47:11:43") }) == "Too low"
  expect verdict(Target { ..sgr_a, position: at("13:30", "+44:20") }) == "Up too briefly"
  expect verdict(Target { ..sgr_a, receiver: :s_band }) == "No calibrator"
  expect verdict(Target { ..sgr_a, flux: 0.5 }) == "Too faint"
  expect verdict(Target { ..sgr_a, position: at("13:30", "+43"), darkness: :full, season: :spring })
    == "Not up in the dark"
}

// diagnose relies on this, and it would stop being true if a calibrator were added far to the
// north.
test "only darkness can leave a target that has a listed calibrator with no time at all" (
  spot: Spot,
) {
  place = Position { ra: spot.position().ra, dec: at("0", each("+40", "+44", "+44:12", "-75")).dec }
  expect verdict(Target { ..sgr_a, position: place, receiver: :uhf, flux: 0.1 })
    != "Not up in the dark"
}

test "of two targets that want the same nights, the first gets them" {
  deep = Target { ..sgr_a, flux: 2.2, darkness: :full, season: :winter }
  expect verdicts([deep, deep, sgr_a]) == ["J1830-3602", "Crowded out", "J1830-3602"]
}

test "sources at the pole and on the far side of it can be booked" {
  expect verdict(Target { ..sgr_a, position: at("0", "-90") }) == "J1619-8418"
  expect verdict(Target { ..sgr_a, position: at("0", "+90") }) == "Too low"
}

test "no targets make an empty plan" { expect Plan([], 2027).sessions.is_empty() }

test "by the almanac, every session keeps the rules, between whole minutes too" (
  first: Wish,
  second: Wish,
  year: Year,
) {
  planned = Plan([first.target(), second.target(), first.target()], year)
  for entry in planned.entries {
    booking = planned.booking_of(entry) else continue
    for session in booking.sessions {
      expect 0 < session.span.minutes() <= 480
      expect session.span.is_within(entry.target.period(year))
      for part in 0..=7 {
        moment = F64(session.span.from) + F64(session.span.minutes() * part) / 7.0
        expect almanac.elevation(entry.target.position, moment) > 15.0
        expect almanac.elevation(booking.calibrator.position, moment) > 15.3
        expect almanac.angle_to_sun(entry.target.position, moment) > 10.0
        expect almanac.angle_to_sun(booking.calibrator.position, moment) > 10.3
        expect almanac.sun_elevation(moment) < (entry.target.darkness.sun_below else 90.0) + 0.03
      }
    }
  }
}

test "a bright target that's well up, with a calibrator in reach, is never flagged" (
  spot: Spot,
  darkness: Darkness,
  year: Year,
) {
  place = spot.position()
  if place.dec.degrees() > 35.0 or calibrators.near(place, 15).is_empty() { return }
  expect not Plan([Target { position: place, darkness }], year).entries[0].is_flagged()
}

// The Sun passes J0854+2006 early in August, and stays over 10° from this target.
test "a calibrator isn't visited while the Sun is beside it" {
  deep = Target { position: at("09:00", "+30"), flux: 2.8, season: :winter }
  booking = Plan([deep], 2027).bookings().first() else panic("it fits")
  for session in booking.sessions {
    expect almanac.angle_to_sun(booking.calibrator.position, F64(session.span.from)) > 10.0
  }
}

// J1239-1023 is really at 12:39:43, so it rises 43 seconds later than its name says.
test "a session doesn't begin before the real calibrator has risen" {
  deep = Target { position: at("12:30", "-10"), flux: 2.8, darkness: :full, season: :summer }

  booking = Plan([deep], 2027).bookings().first() else panic("it fits")
  expect booking.calibrator.name == "J1239-1023"
  for session in booking.sessions {
    expect almanac.elevation(at("12:39:43", "-10:23:29"), F64(session.span.from)) >= 15.0
  }
}

// 3C 273 is the calibrator J1229+0203.
test "a target isn't its own calibrator" {
  expect verdict(Target { ..sgr_a, position: at("12:29:06.7", "+02:03:09") }) == "J1256-0547"
}

test "a target that's one of the calibrators is given another, or is told that there's none" {
  receiver = each(instrument.Receiver.uhf, instrument.Receiver.s_band)
  for own in calibrators.all {
    others = calibrators.all.filter(it => {
      it != own and almanac.distance(it.position, own.position) <= F64(receiver.reach)
    })

    got = verdict(Target { position: own.position, receiver, flux: 300.0 })
    expect if others.is_empty() { got == "No calibrator" } else { others.any(it => it.name == got) }
  }
}

test "a named calibrator that isn't up with its target is blamed, and the dark isn't" {
  darkness = each(Darkness.any_time, Darkness.full)
  northern = Target { ..sgr_a, position: at("13:30", "+43"), darkness }

  // The first never reaches the limit. The second does, but only once the target has sunk.
  name = each("J1330+5000", "J1450+4345")
  expect verdict(Target { ..northern, calibrator: choice(name) }) == "Calibrator too low"
  expect verdict(Target { ..northern, calibrator: choice("J1330+4330") }) == "J1330+4330"
}

test "to name the calibrators that the page chose for the example changes no session" {
  planned = plan_of(example.galaxies())
  named =
    planned.bookings().map(it => Target { ..it.first(), calibrator: choice(it.calibrator.name) })
  expect Plan(named, 2027).sessions == planned.sessions
}

// Each booking's members name the calibrator that it was given, and so do the rest of their group.
fn expect_naming_changes_nothing(targets: [Target], year: Year) {
  planned = Plan(targets, year)
  named = planned.entries.map(entry => {
    booking = planned.entries[entry.first].verdict.booking else return entry.target
    Target { ..entry.target, calibrator: choice(booking.calibrator.name) }
  })

  expect Plan(named, year).sessions == planned.sessions
}

test "near the pole too, to name the calibrator that the page chose changes no session" (
  crowd: Crowd,
  degree: PolarDegree,
  companions: List<Companion>,
) {
  set_time_limit(120s)
  var scene =
    Crowd { ..crowd, wish: Wish { ..crowd.wish, spot: Spot { ..crowd.wish.spot, degree } } }.scene()
  room = problem.most_room(scene.target, scene.year, scene.taken)
  scene.target = samples.deepest_within(scene.target, room * each(9, 10) / 10) else return
  expect_naming_changes_nothing(scene.ahead + scene.group(companions), scene.year)
}

test "a name changes no session and no flag" (
  crowd: Crowd,
  companions: List<Companion>,
  names: [Text; 6],
) {
  set_time_limit(120s)
  scene = crowd.scene()
  var proposal = proposal_of(scene.ahead + scene.group(companions), year: scene.year)
  before = plan_of(proposal)
  for i, name in names { proposal.rename(i + 1, name) }
  expect proposal.targets.map(it => it.name) == names[..proposal.targets.size]
  after = plan_of(proposal)
  expect after.sessions == before.sessions
  expect after.entries.map(it => it.outcome) == before.entries.map(it => it.outcome)
}

test "a target that never sets is booked in the time that two others leave, by day or night" {
  season = each(calendar.Season.winter, calendar.Season.summer)
  var targets = singles("A, 04:30, -50, 2; B, 13:00, -45, 2; Pole, 08:30, -85, 2.2", season: season)
  targets[2].calibrator = choice(each("", "J1619-8418"))
  expect verdicts(targets)[2] == "J1619-8418"
  spent = Plan(targets, 2027).entries.map(entry => budget.Budget.of(entry.sessions()))
  expect spent[..2].map(it => it.requested) == [634 * 60 + 25, 634 * 60 + 25]
  expect spent[2].exposure == 421 * 60 + 50
}

test "a target that never sets still gets only one session a day" {
  expect Plan(singles("Pole, 08:30, -85, 1.8", season: :winter), 2027).entries[0].outcome
    == :flagged(:too_faint(554 * 60 + 38))
}

test "the page's calibrator can be used on either side of its dip, as a named one can" {
  blank = singles("P, 07:26:25, -73:53:58, 0.5", season: :winter)
    .map(it => Target { ..it, receiver: :uhf, darkness: :sun_down })
  targets = each(blank, naming("J0252-7104", blank))
  expect Plan(targets, 2027).entries[0].outcome == :flagged(:too_faint(434 * 60 + 27))
}

// Six targets in one part of the sky. Some are deep, and some are in a group.
fn varied_targets(seed: Int) -> List<Target> {
  var rng = random.new(u64(seed)), made = List<Target>()
  (hour, degree) = (rng.below(23), rng.below(125) - 90)
  for i in 0..6 {
    wish = Wish {
      spot: Spot {
        hour: hour + rng.below(2),
        minute: rng.below(60),
        degree: degree + rng.below(12),
        arcminute: rng.below(60),
      },
      receiver: instrument.Receiver.all[rng.below(4)],
      depth: 30 + rng.below(if i % 2 == 0 { 20 } else { 1000 }),
      darkness: Darkness.all[rng.below(3)],
      season: calendar.Season.all.get(rng.below(6)),
    }

    made.push(Target { ..wish.target(), group: if rng.below(2) == 0 { "Field" } else { "" } })
  }

  without_names(proposal_of(made).targets)
}

// The number of sessions in these proposals, and a hash of their flags, calibrators and steps.
fn fingerprint(proposals: [List<Target>]) -> (Int, Text) {
  var steps = "", sessions = 0
  for targets in proposals {
    planned = Plan(targets, 2027)
    sessions += planned.sessions.size
    for entry in planned.entries {
      if entry.outcome is :flagged(problem) { steps.add(problem.label()) }
    }

    for booking in planned.bookings() { steps.add(booking.calibrator.name) }
    for session in planned.sessions {
      steps.add("{session.span.from}: {session.steps.map(step => "{step.minutes}").join(" ")}\n")
    }
  }

  (sessions, codec.hex(sha256.sha256(steps))[..16])
}

// These figures came from the version before calibrators could be named.
test "proposals that name no calibrator keep their sessions, step for step" {
  expect fingerprint(List.filled_by(40, seed => varied_targets(seed))) == (1971, "7aea40bdd45dc057")
}

// These figures came from the version before a free time was kept whole.
test "a target that never sets keeps its sessions if nothing breaks up its days" {
  set_time_limit(120s)
  proposals = List.filled_by(60, i => {
    target = Target {
      ..singles("Pole, {i * 7 % 24}:30, -86, {["25", "4", "2"][i % 3]}", season: :winter)[0],
      season: calendar.Season.all.get(i % 5),
      darkness: if i % 4 == 0 { :sun_down } else { :any_time },
    }

    List.filled(1, target)
  })

  expect fingerprint(proposals) == (2080, "dcececb13ca96e13")
}
