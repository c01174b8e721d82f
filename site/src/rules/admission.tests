import ./almanac
import ./calibrators
import ./example
import ./instrument { Receiver }
import ./names { without_names }
import ./outcomes { exposures, only_booking, sum_of, verdicts }
import ./position { Position }
import ./samples {
  Companion, Crowd, centaurus_line, field, fornax_line, grid, group_of, naming, plan_of, singles,
}
import ./session { Session }

test "three pointings share one session" {
  members = group_of(field)
  expect sum_of(members) == "58 = 33 + 14 + 11 in 1" and verdicts(members)[0] == "J1323-4452"
  expect sum_of(singles(field)) == "84 = 33 + 30 + 21 in 3"
  expect sum_of(members.map(it => Target { ..it, receiver: :s_band })) == "79 = 42 + 20 + 17 in 1"
}

test "short scans share a round" {
  expect sum_of(group_of("A, 200, -42, 120; B, 201, -42, 115; C, 202, -42, 115"))
    == "51 = 29 + 12 + 10 in 1"
  expect sum_of(group_of("A, 200, -42, 175; B, 201, -42, 70; C, 202, -42, 175"))
    == "56 = 33 + 12 + 11 in 1"
}

test "the calibrator is the one whose farthest member is nearest" {
  members = group_of("A, 200, -42, 175; B, 220, -42, 175")
  expect verdicts(members) == ["J1427-4206", "J1427-4206"]
  expect verdicts(members[..1]) == ["J1323-4452"]
  expect only_booking(members).sessions[0].steps.map(step => step.minutes)
    == [5, 8, 2, 4, 2, 4, 1, 2]
  expect sum_of(members) == "28 = 8 + 10 + 10 in 1"
}

test "a calibrator that may be one of the members is passed over" {
  expect verdicts(group_of("A, 200, -42, 110; On it, 13:23, -44:52, 110"))[0] == "J1318-4620"
}

test "members that can't be booked are flagged, and the rest go ahead" {
  members = group_of(
    "W, 202.5, 47.2, 110; A, 200, -42, 110; B, 201, -42, 110; D, 62, -62, 110; C, 202, -42, 110"
  )
  expect verdicts(members)
    == ["Too low", "J1323-4452", "J1323-4452", "No shared calibrator", "J1323-4452"]
  expect sum_of(members) == "58 = 33 + 14 + 11 in 1"
  expect verdicts(group_of("W, 202.5, 47.2; X, 202.5, 48")) == ["Too low", "Too low"]
}

test "a member's exposure may be divided, and no session outlasts the time they're up together" {
  booking = only_booking(group_of("N1, 190, 38, 20; N2, 212, 38, 20"))
  expect booking.calibrator.name == "J1331+3030" and exposures(booking) == [307, 307]
  expect booking.sessions.all(session => session.span.minutes() <= 172)
}

test "a member for which there's too little time doesn't stop a later one" {
  members = group_of("E, 266.4, -29, 2; F, 267.4, -29, 2; G, 266.4, -30, 110", season: :winter)
  expect verdicts(members)[1] == "Too little time together"
  expect exposures(only_booking(members)) == [30_625, 11]
}

test "a mosaic pays for setting up once in each session" {
  small = grid(198.0, 8, -42.0, 5, 350)
  expect sum_of(group_of(small)) == "105 = 40 + 16 + 49 in 1"
  expect sum_of(singles(small)).starts_with("720 =")
  large = only_booking(group_of(grid(196.0, 20, -42.0, 10, 110)))
  expect exposures(large) == List.filled(200, 11) and large.sessions.size == 7
}

test "a group of one has the sessions that it had by itself" {
  var proposal = example.galaxies()
  before = plan_of(proposal).sessions
  expect sum_of(without_names(proposal.targets)) == "5158 = 4003 + 494 + 661 in 13"
  proposal.change_target(1, it => it.group = "Radio lobes")
  expect plan_of(proposal).sessions == before

  // Fornax A takes the L band, in which even by itself it has no calibrator within reach.
  proposal.change_target(2, it => it.group = "RADIO LOBES")
  targets = without_names(proposal.targets)
  expect calibrators.all.all(it => almanac.angle_between(it.position, targets[1].position) > 15.0)
  expect verdicts(targets)[1] == "No calibrator"
  expect plan_of(proposal).sessions[..4] == before[..4]
}

test "a group has its first member's place, even if that member is flagged" {
  [low, deep] = group_of("W, 202.5, 47.2; E, 266.4, -29, 2", season: :winter) else panic("two")
  rival = Target { ..deep, id: 9, group: "" }
  expect verdicts([low, rival, deep]) == ["Too low", "Crowded out", "J1830-3602"]
  expect verdicts([rival, low, deep]) == ["J1830-3602", "Too low", "Crowded out"]
}

test "a named calibrator is used though it isn't listed, and no other target gets it" {
  [first, second] = singles("{fornax_line}; {fornax_line}") else panic("two")
  targets = naming("J0334-4008", [first]) + [second]
  expect verdicts(targets) == ["J0334-4008", "No calibrator"]
  expect sum_of(targets) == "249 = 196 + 28 + 25 in 1"
}

test "a named calibrator is used though the page has a nearer one" {
  alone = singles(centaurus_line)
  expect sum_of(alone) == "28 = 11 + 10 + 7 in 1" and verdicts(alone) == ["J1323-4452"]
  expect sum_of(naming("J1427-4206", alone)) == "30 = 11 + 10 + 9 in 1"
  expect sum_of(naming("J1427-4206", group_of(field))) == "64 = 33 + 14 + 17 in 1"
}

test "a target that its named calibrator can't serve is flagged, and isn't given another" {
  alone = singles(centaurus_line).map(it => Target { ..it, receiver: :s_band })
  expect verdicts(naming("J1427-4206", alone)) == ["Calibrator too far"]
  expect verdicts(naming("J1325-4301", alone)) == ["Calibrator too near"]

  members = naming("J1427-4206", group_of("On it, 14:27, -42; {field}; D, 195, -42, 110"))
  expect verdicts(members)
    == ["Calibrator too near", "J1427-4206", "J1427-4206", "J1427-4206", "Calibrator too far"]
  expect sum_of(members) == "64 = 33 + 14 + 17 in 1"
}

fn turn(from: Position, to: Position) -> Int {
  if almanac.distance(from, to) <= 8.0 { 1 } else { 2 }
}

// The minutes of each step, as the ticket's words give them for a session with these exposures.
fn played_out(session: Session, booking: Booking) -> List<Int> {
  longest = booking.first().receiver.scan
  var rounds = List<List<(Position, Int)>>(), length = 0
  for i, member in booking.members {
    minutes = session.exposure_of(i)
    count = minutes.ceil_div(longest)
    for nth in 0..count {
      scan = minutes / count + if nth < minutes % count { 1 } else { 0 }
      if rounds.last()?.last() is some((last, _)) { length += turn(last, member.position) + scan }

      if rounds.is_empty() or length > longest {
        rounds.push([])
        length = scan
      }

      rounds[rounds.size - 1].push((member.position, scan))
    }
  }

  var steps: List<Int> = [5, 8]
  for round in rounds {
    var at = booking.calibrator.position
    for (position, scan) in round {
      steps.extend([turn(at, position), scan])
      at = position
    }

    steps.extend([turn(at, booking.calibrator.position), 2])
  }

  steps
}

test "by the almanac, a shared session has the ticket's rounds, and every source keeps the rules" (
  crowd: Crowd,
  companions: List<Companion>,
) {
  set_time_limit(120s)
  scene = crowd.scene()
  booking = settle(scene.group(companions), scene.year, scene.taken).booking else return
  expect exposures(booking) == booking.members.map(member => member.exposure())
  for session in booking.sessions {
    expect session.steps.map(step => step.minutes) == played_out(session, booking)
    order = session.steps.filter_map(step => step.member)
    expect order == order.sorted()
    for part in 0..=3 {
      moment = F64(session.span.from) + F64(session.span.minutes() * part) / 3.0
      for position in booking.members.map(it => it.position) + [booking.calibrator.position] {
        expect almanac.elevation(position, moment) > 15.0
        expect almanac.angle_to_sun(position, moment) > 10.0
      }
    }
  }
}

test "the estimate admits just the members that really booking each of them would" (
  crowd: Crowd,
  companions: List<Companion>,
) {
  set_time_limit(120s)
  scene = crowd.scene()
  (members, year, taken) = (scene.group(companions), scene.year, scene.taken)
  estimated = admit(members, year, taken, party => has_room(party, taken))
  expect estimated == admit(members, year, taken, party => try_to_book(party, taken) is not none)

  // A member is told that the others are to blame just if it's booked without them.
  for flag in estimated.flags {
    alone = settle([flag.target], year, taken)
    if flag.problem is :no_shared_calibrator | :no_shared_time {
      expect alone.booking is not none
    } else {
      expect alone.flags == [flag]
    }
  }
}

test "the page's calibrator is judged rightly at each limit, and just beyond it" {
  (line, receiver, sum, verdict) = each(
    ("A, 01:08, +16:34, 110", Receiver.l_band, "30 = 11 + 10 + 9 in 1", "J0108+0134"),
    ("A, 01:08, +16:34:01, 110", Receiver.l_band, "0 = 0 + 0 + 0 in 0", "No calibrator"),
    ("A, 00:22, +10:14, 110", Receiver.s_band, "39 = 14 + 12 + 13 in 1", "J0022+0014"),
    ("A, 10:08, +15:30, 110", Receiver.l_band, "28 = 11 + 10 + 7 in 1", "J1008+0730"),
    ("A, 10:08, +15:30:01, 110", Receiver.l_band, "30 = 11 + 10 + 9 in 1", "J1008+0730"),
    ("A, 10:08, +07:48, 110", Receiver.l_band, "30 = 11 + 10 + 9 in 1", "J1058+0133"),
    ("A, 10:08, +07:48:01, 110", Receiver.l_band, "28 = 11 + 10 + 7 in 1", "J1008+0730"),
  )
  alone = singles(line).map(it => Target { ..it, receiver })
  expect verdicts(alone) == [verdict] and sum_of(alone) == sum
}

test "a member that's exactly 8° from the calibrator gets the short turn, whoever chose it" {
  members = naming(each("", "J1008+0730"), group_of("A, 10:08, +15:30, 110; B, 10:08, +15:00, 110"))
  expect sum_of(members) == "43 = 22 + 12 + 9 in 1"
}
