import ./outcomes { exposures, only_booking, sum_of, verdicts }
import ./samples { Companion, Crowd, field, group_of, naming }

test "members that can't be booked are flagged, and the rest go ahead" {
  members = group_of(
    "W, 202.5, 47.2, 110; A, 200, -42, 110; B, 201, -42, 110; D, 62, -62, 110; C, 202, -42, 110"
  )
  expect verdicts(members)
    == ["Too low", "J1323-4452", "J1323-4452", "No shared calibrator", "J1323-4452"]
  expect sum_of(members) == "58 = 33 + 14 + 11 in 1"
  expect verdicts(group_of("W, 202.5, 47.2; X, 202.5, 48")) == ["Too low", "Too low"]
}

test "members that the named calibrator can't serve are flagged, and the rest go ahead with it" {
  members = naming("J1427-4206", group_of("On it, 14:27, -42; {field}; D, 195, -42, 110"))
  expect verdicts(members)
    == ["Calibrator too near", "J1427-4206", "J1427-4206", "J1427-4206", "Calibrator too far"]
  expect sum_of(members) == "64 = 33 + 14 + 17 in 1"
}

test "a member for which there's too little time doesn't stop a later one" {
  members = group_of("E, 266.4, -29, 2; F, 267.4, -29, 2; G, 266.4, -30, 110", season: :winter)
  expect verdicts(members)[1] == "Too little time together"
  expect exposures(only_booking(members)) == [30_625, 11]
}

test "the estimate admits just the members that really booking each of them would" (
  crowd: Crowd,
  companions: List<Companion>,
) {
  set_time_limit(120s)
  scene = crowd.scene()
  (members, year, taken) = (scene.group(companions), scene.year, scene.taken)
  estimated = admit(members, year, taken, party => has_room(party, taken))
  expect estimated == admit(members, year, taken, party => try_to_book(party, taken) is not none)

  // A member is told that the others are to blame just if it's booked without them.
  for flag in estimated.flags {
    alone = settle([flag.target], year, taken)
    if flag.problem is :no_shared_calibrator | :no_shared_time {
      expect alone.booking is not none
    } else {
      expect alone.flags == [flag]
    }
  }
}
