// Which calibrator a target or a group is booked with, whether the page chooses it or she names it.
import ./almanac
import ./calendar { Year }
import ./calibrators
import ./example
import ./instrument { Receiver }
import ./outcomes { only_booking, sum_of, verdict, verdicts }
import ./plan { Plan }
import ./position { at }
import ./problem
import ./samples {
  Companion, Crowd, PolarDegree, Spot, Wish, centaurus_line, choice, deepest_within, field,
  fornax_line, group_of, naming, plan_of, sgr_a, singles,
}
import ./target { Darkness, Target }

// 3C 273 is the calibrator J1229+0203.
test "a target isn't its own calibrator" {
  expect verdict(Target { ..sgr_a, position: at("12:29:06.7", "+02:03:09") }) == "J1256-0547"
}

test "a target that's one of the calibrators is given another, or is told that there's none" {
  receiver = each(Receiver.uhf, Receiver.s_band)
  for own in calibrators.all {
    others = calibrators.all.filter(it => {
      it != own and almanac.distance(it.position, own.position) <= F64(receiver.reach)
    })

    got = verdict(Target { position: own.position, receiver, flux: 300.0 })
    expect if others.is_empty() { got == "No calibrator" } else { others.any(it => it.name == got) }
  }
}

test "the page's calibrator is judged rightly at each limit, and just beyond it" {
  (line, receiver, sum, verdict) = each(
    ("A, 01:08, +16:34, 110", Receiver.l_band, "30 = 11 + 10 + 9 in 1", "J0108+0134"),
    ("A, 01:08, +16:34:01, 110", Receiver.l_band, "0 = 0 + 0 + 0 in 0", "No calibrator"),
    ("A, 00:22, +10:14, 110", Receiver.s_band, "39 = 14 + 12 + 13 in 1", "J0022+0014"),
    ("A, 10:08, +15:30, 110", Receiver.l_band, "28 = 11 + 10 + 7 in 1", "J1008+0730"),
    ("A, 10:08, +15:30:01, 110", Receiver.l_band, "30 = 11 + 10 + 9 in 1", "J1008+0730"),
    ("A, 10:08, +07:48, 110", Receiver.l_band, "30 = 11 + 10 + 9 in 1", "J1058+0133"),
    ("A, 10:08, +07:48:01, 110", Receiver.l_band, "28 = 11 + 10 + 7 in 1", "J1008+0730"),
  )
  alone = singles(line).map(it => Target { ..it, receiver })
  expect verdicts(alone) == [verdict] and sum_of(alone) == sum
}

test "the calibrator is the one whose farthest member is nearest" {
  members = group_of("A, 200, -42, 175; B, 220, -42, 175")
  expect verdicts(members) == ["J1427-4206", "J1427-4206"]
  expect verdicts(members[..1]) == ["J1323-4452"]
  expect only_booking(members).sessions[0].steps.map(step => step.minutes)
    == [5, 8, 2, 4, 2, 4, 1, 2]
  expect sum_of(members) == "28 = 8 + 10 + 10 in 1"
}

test "a calibrator that may be one of the members is passed over" {
  expect verdicts(group_of("A, 200, -42, 110; On it, 13:23, -44:52, 110"))[0] == "J1318-4620"
}

test "a member that's exactly 8° from the calibrator gets the short turn, whoever chose it" {
  members = naming(each("", "J1008+0730"), group_of("A, 10:08, +15:30, 110; B, 10:08, +15:00, 110"))
  expect sum_of(members) == "43 = 22 + 12 + 9 in 1"
}

test "a named calibrator is used though it isn't listed, and no other target gets it" {
  [first, second] = singles("{fornax_line}; {fornax_line}") else panic("two")
  targets = naming("J0334-4008", [first]) + [second]
  expect verdicts(targets) == ["J0334-4008", "No calibrator"]
  expect sum_of(targets) == "249 = 196 + 28 + 25 in 1"
}

test "a named calibrator is used though the page has a nearer one" {
  alone = singles(centaurus_line)
  expect sum_of(alone) == "28 = 11 + 10 + 7 in 1" and verdicts(alone) == ["J1323-4452"]
  expect sum_of(naming("J1427-4206", alone)) == "30 = 11 + 10 + 9 in 1"
  expect sum_of(naming("J1427-4206", group_of(field))) == "64 = 33 + 14 + 17 in 1"
}

test "a target that its named calibrator can't serve is flagged, and isn't given another" {
  alone = singles(centaurus_line).map(it => Target { ..it, receiver: :s_band })
  expect verdicts(naming("J1427-4206", alone)) == ["Calibrator too far"]
  expect verdicts(naming("J1325-4301", alone)) == ["Calibrator too near"]
}

test "a named calibrator that isn't up with its target is blamed, and the dark isn't" {
  darkness = each(Darkness.any_time, Darkness.full)
  northern = Target { ..sgr_a, position: at("13:30", "+43"), darkness }

  // The first never reaches the limit. The second does, but only once the target has sunk.
  name = each("J1330+5000", "J1450+4345")
  expect verdict(Target { ..northern, calibrator: choice(name) }) == "Calibrator too low"
  expect verdict(Target { ..northern, calibrator: choice("J1330+4330") }) == "J1330+4330"
}

test "to name the calibrators that the page chose for the example changes no session" {
  planned = plan_of(example.galaxies())
  named =
    planned.bookings().map(it => Target { ..it.first(), calibrator: choice(it.calibrator.name) })
  expect Plan(named, 2027).sessions == planned.sessions
}

// Each booking's members name the calibrator that it was given, and so do the rest of their group.
fn expect_naming_changes_nothing(targets: [Target], year: Year) {
  planned = Plan(targets, year)
  named = planned.entries.map(entry => {
    booking = planned.entries[entry.first].verdict.booking else return entry.target
    Target { ..entry.target, calibrator: choice(booking.calibrator.name) }
  })

  expect Plan(named, year).sessions == planned.sessions
}

test "to name the calibrator that the page chose changes no session near the pole" (
  crowd: Crowd,
  degree: PolarDegree,
  companions: List<Companion>,
) {
  set_time_limit(120s)
  var scene =
    Crowd { ..crowd, wish: Wish { ..crowd.wish, spot: Spot { ..crowd.wish.spot, degree } } }.scene()
  room = problem.most_room(scene.target, scene.year, scene.taken)
  scene.target = deepest_within(scene.target, room * each(9, 10) / 10) else return
  expect_naming_changes_nothing(scene.ahead + scene.group(companions), scene.year)
}
