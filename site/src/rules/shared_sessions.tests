// What a group's sessions hold, once its members have been admitted.
import ./admission { settle }
import ./almanac
import ./booking { Booking, book }
import ./outcomes { exposures, only_booking, sum_of, verdicts }
import ./party { Party }
import ./position { Position }
import ./samples { Companion, Crowd, field, grid, group_of, singles }
import ./session { Session }
import ./target { Target }

test "three pointings share one session" {
  members = group_of(field)
  expect sum_of(members) == "58 = 33 + 14 + 11 in 1" and verdicts(members)[0] == "J1323-4452"
  expect sum_of(singles(field)) == "84 = 33 + 30 + 21 in 3"
  expect sum_of(members.map(it => Target { ..it, receiver: :s_band })) == "79 = 42 + 20 + 17 in 1"
}

test "short scans share a round" {
  expect sum_of(group_of("A, 200, -42, 120; B, 201, -42, 115; C, 202, -42, 115"))
    == "51 = 29 + 12 + 10 in 1"
  expect sum_of(group_of("A, 200, -42, 175; B, 201, -42, 70; C, 202, -42, 175"))
    == "56 = 33 + 12 + 11 in 1"
}

test "a member's exposure may be divided, and no session outlasts the time they're up together" {
  booking = only_booking(group_of("N1, 190, 38, 20; N2, 212, 38, 20"))
  expect booking.calibrator.name == "J1331+3030" and exposures(booking) == [307, 307]
  expect booking.sessions.all(session => session.span.minutes() <= 172)
}

test "a mosaic pays for setting up once in each session" {
  small = grid(198.0, 8, -42.0, 5, 350)
  expect sum_of(group_of(small)) == "105 = 40 + 16 + 49 in 1"
  expect sum_of(singles(small)).starts_with("720 =")
  large = only_booking(group_of(grid(196.0, 20, -42.0, 10, 110)))
  expect exposures(large) == List.filled(200, 11) and large.sessions.size == 7
}

test "targets that are up at different times only share the time when both are" {
  first = Target { position: position.at("190", "38"), flux: 20.0 }
  party = Party(first, 2027).along_with(Target { ..first, position: position.at("212", "38") })
  [calibrator] = party.best_calibrators() else panic("only one serves both")
  booking = book(party, calibrator, []) else panic("they fit")

  // About 172 minutes hold six rounds of 26, and each target needs 307.
  expect booking.sessions.map(it => (it.exposure_of(0), it.exposure_of(1)))
    == [(120, 0), (120, 0), (67, 47), (0, 120), (0, 120), (0, 20)]
}

fn turn(from: Position, to: Position) -> Int {
  if almanac.distance(from, to) <= 8.0 { 1 } else { 2 }
}

// The minutes of each step, as README.md's rule on rounds gives them for a session with these
// exposures.
fn played_out(session: Session, booking: Booking) -> List<Int> {
  longest = booking.first().receiver.scan
  var rounds = List<List<(Position, Int)>>(), length = 0
  for i, member in booking.members {
    minutes = session.exposure_of(i)
    count = minutes.ceil_div(longest)
    for nth in 0..count {
      scan = minutes / count + if nth < minutes % count { 1 } else { 0 }
      if rounds.last()?.last() is some((last, _)) { length += turn(last, member.position) + scan }

      if rounds.is_empty() or length > longest {
        rounds.push([])
        length = scan
      }

      rounds[rounds.size - 1].push((member.position, scan))
    }
  }

  var steps: List<Int> = [5, 8]
  for round in rounds {
    var at = booking.calibrator.position
    for (position, scan) in round {
      steps.extend([turn(at, position), scan])
      at = position
    }

    steps.extend([turn(at, booking.calibrator.position), 2])
  }

  steps
}

test "a shared session has the rounds that a plain model gives, and by the almanac keeps the limits" (
  crowd: Crowd,
  companions: List<Companion>,
) {
  set_time_limit(120s)
  scene = crowd.scene()
  booking = settle(scene.group(companions), scene.year, scene.taken).booking else return
  expect exposures(booking) == booking.members.map(member => member.exposure())
  for session in booking.sessions {
    expect session.steps.map(step => step.minutes) == played_out(session, booking)
    order = session.steps.filter_map(step => step.member)
    expect order == order.sorted()
    for part in 0..=3 {
      moment = F64(session.span.from) + F64(session.span.minutes() * part) / 3.0
      for position in booking.members.map(it => it.position) + [booking.calibrator.position] {
        expect almanac.elevation(position, moment) > 15.0
        expect almanac.angle_to_sun(position, moment) > 10.0
      }
    }
  }
}
