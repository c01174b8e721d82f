import ./almanac
import ./instrument
import ./samples { Spot }

test "a name gives its position, and no name comes twice" {
  expect named("J0423-0120").position == position.at("04:23:00", "-01:20:00")
  expect named("J0725-0054").position.dec.degrees() == -0.9
  expect Set.of(all.map(it => it.name)).size == all.size
}

test "the calibrators near Centaurus A come nearest first" {
  place = position.at("13:25:27.6", "-43:01:09")
  expect near(place, 12).map(it => it.name)
    == ["J1323-4452", "J1318-4620", "J1427-4206", "J1424-4913"]
  expect near(place, 1).is_empty()
  expect nearest(place).degrees_from(place).is_near(1.9, 0.05)
}

test "nearness wraps round at zero hours" {
  expect nearest(position.at("23:58", "-42")).name == "J0010-4153"
}

// The claims on reach and on turns both rest on degrees_from.
test "distances agree with the almanac" (spot: Spot) {
  place = spot.position()
  for it in all {
    expect it.degrees_from(place).is_near(almanac.angle_between(it.position, place), 1e-5)
  }
}

// The claims on a calibrator's elevation and its distance from the Sun leave this much to spare.
test "any source that could have a calibrator's name is within 0.3° of its position" {
  (seconds, arcseconds) = (each("00", "59.99"), each("00", "59.9"))

  // Of all the names that she could give, one on the equator leaves the most in doubt.
  for it in all + [named("J0000+0000")] {
    name = it.name
    real =
      position.at("{name[1..3]}:{name[3..5]}:{seconds}", "{name[5..8]}:{name[8..10]}:{arcseconds}")
    expect almanac.angle_between(real, it.position) < 0.3
  }
}

fn shown(text: Str) -> Text { Choice.read(text).map(it => "{it}") else "refused" }

test "a name may have outer spaces, a small j and a typeset minus, and is shown plainly" {
  expect shown(each("J0334-4008", " j0334−4008 ", "\u{a0}J0334–4008\t")) == "J0334-4008"
  expect Choice.read(each("", "  ")) == Choice.blank
  edge = each("J0000+0000", "J0000-0000", "J2359-8959", "J1200-9000", "J1200+9000")
  expect shown(edge) == edge
}

test "a name that isn't written as J0334-4008 is, or that has an impossible position, is refused" {
  for name in [
    "3C 286", "J334-4008", "J0334 4008", "J2400-4008", "J0360-4008", "J0334-4060", "J0334-9001",
    "J0334+9100", "B0334-4008", "0334-4008", "J0334-40080", "J 334-4008", "J3.34-4008",
    "J03h4-4008", "J0334--408", "J0334-4°8", "J0é4-4008", "J0334—4008", "J",
  ] {
    expect shown(name) == "refused"
  }
}

type TwoDigits = Int where 0 <= it <= 99

test "a name is read just if its position is possible, and then it has that position" (
  hour: TwoDigits,
  minute: TwoDigits,
  degree: TwoDigits,
  arcminute: TwoDigits,
) {
  (sign, factor) = each(("+", 1), ("-", -1))
  name = "J{hour.zero_pad(2)}{minute.zero_pad(2)}{sign}{degree.zero_pad(2)}{arcminute.zero_pad(2)}"
  is_possible = hour < 24 and minute < 60 and arcminute < 60 and degree * 60 + arcminute <= 90 * 60
  expect (Choice.read(name) is not none) == is_possible
  some(:named(it)) = Choice.read(name) else return
  expect it.name == name and it.position.ra.centiseconds == (hour * 60 + minute) * 6000
  expect it.position.dec.deciarcseconds == factor * (degree * 60 + arcminute) * 600
}

test "a named calibrator that's exactly at a limit isn't taken to be beyond it" {
  for degree in 0..70 {
    :named(it) = samples.choice("J1320-{degree.zero_pad(2)}00") else panic("it names one")
    expect it.may_be_at(position.at("13:20", "-{degree}:18"))
    expect instrument.turn_across(it.degrees_from(position.at("13:20", "-{degree + 8}"))) == 1
    for reach in [10, 15, 20] {
      expect it.can_serve(position.at("13:20", "-{degree + reach}"), reach)
      expect not it.can_serve(position.at("13:20", "-{degree + reach}:00:00.1"), reach)
    }
  }
}

// Along a meridian, the distance is just the difference in declination.
test "every listed calibrator is judged by its true distance, at each limit and on either side" {
  side = each(1, -1)
  for it in all {
    for limit in [10_800, 8 * 36_000, 10 * 36_000, 15 * 36_000, 20 * 36_000] {
      for away in [limit - 1, limit, limit + 1] {
        deciarcseconds = it.position.dec.deciarcseconds + side * away
        if deciarcseconds.abs() > 90 * 36_000 { continue }
        place = Position { ra: it.position.ra, dec: Declination { deciarcseconds } }
        expect it.may_be_at(place) == (away <= 10_800)
        expect (instrument.turn_across(it.degrees_from(place)) == 1) == (away <= 8 * 36_000)
        for reach in [10, 15, 20] {
          expect it.can_serve(place, reach) == (10_800 < away <= reach * 36_000)
        }
      }
    }
  }
}

// So no rule can tell them apart.
test "a listed calibrator that she names is the very same one" {
  for it in all { expect Choice.read(it.name) == Choice.named(it) }
}

// Their distances differ by under a millionth of a degree.
test "of two calibrators that are all but equally near, the nearer comes first" {
  place = position.at("13:20:18", "-45:34:38.7")
  expect near(place, 15)[..2].map(it => it.name) == ["J1323-4452", "J1318-4620"]
  expect nearest(place) == near(place, 15)[0]
}
