import ./almanac
import ./samples { Spot }

test "a name gives its position, and no name comes twice" {
  expect named("J0423-0120").position == position.at("04:23:00", "-01:20:00")
  expect named("J0725-0054").position.dec.degrees() == -0.9
  expect Set.of(all.map(it => it.name)).size == all.size
}

test "the calibrators near Centaurus A come nearest first" {
  place = position.at("13:25:27.6", "-43:01:09")
  expect near(place, 12).map(it => it.name)
    == ["J1323-4452", "J1318-4620", "J1427-4206", "J1424-4913"]
  expect near(place, 1).is_empty()
  expect nearest(place).degrees_from(place).is_near(1.9, 0.05)
}

test "nearness wraps round at zero hours" {
  expect nearest(position.at("23:58", "-42")).name == "J0010-4153"
}

// The claims on reach and on turns both rest on degrees_from.
test "distances agree with the almanac" (spot: Spot) {
  place = spot.position()
  for it in all {
    expect it.degrees_from(place).is_near(almanac.angle_between(it.position, place), 1e-5)
  }
}

// The claims on a calibrator's elevation and its distance from the Sun leave this much to spare.
test "any source that could have a calibrator's name is within 0.3° of its position" {
  (seconds, arcseconds) = (each("00", "59.99"), each("00", "59.9"))
  for it in all {
    name = it.name
    real =
      position.at("{name[1..3]}:{name[3..5]}:{seconds}", "{name[5..8]}:{name[8..10]}:{arcseconds}")
    expect almanac.angle_between(real, it.position) < 0.3
  }
}
