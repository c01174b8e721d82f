import ./almanac
import ./samples { Spot, When }

test "elevations agree with the almanac" (spot: Spot, when: When) {
  place = spot.position()
  minute = when.time()
  expected = almanac.elevation(place, F64(minute))
  expect in_year(place, when.year).elevation(minute).is_near(expected, 0.02)
  expect sun_elevation(minute).is_near(almanac.sun_elevation(F64(minute)), 0.03)
}

test "distances from the Sun agree with the almanac" (spot: Spot, when: When) {
  place = spot.position()
  expect in_year(place, when.year)
    .angle_to(sun_at(when.time()))
    .is_near(almanac.angle_to_sun(place, F64(when.time())), 0.04)
}

test "a pass begins and ends just above the elevation" (spot: Spot, when: When) {
  place = spot.position()
  source = in_year(place, when.year)
  pass = source.pass(when.time(), 15.0)
  ends = [pass.from, pass.to].map(minute => almanac.elevation(place, F64(minute)))
  match source.half_arc(15.0) {
    arc if arc == 0.0 => expect source.highest_elevation() <= 15.0
    arc if arc == 180.0 => expect ends.all(end => end > 14.98)
    else => expect ends.all(end => 14.97 < end < 15.45)  // It may end two minutes early.
  }

  expect source.elevation(pass.middle()).is_near(source.highest_elevation(), 0.15)
}

test "a night begins and ends with the Sun just below the elevation" (when: When) {
  limit = each(-1.0, -18.0)
  night = night_after(calendar.noon_before(when.time()), limit)
  expect 385 < night.minutes() < 850  // Full darkness lasts 6 h 36 min at midsummer.
  for end in [night.from, night.to] { expect limit - 0.8 < almanac.sun_elevation(F64(end)) < limit }
}

// An estimated night that ran a minute over would promise room that a booking then couldn't find.
test "no night of any year runs into the twilight" {
  limit = each(-1.0, -18.0)
  first = calendar.noon_before(calendar.whole_year(calendar.first_year).from) - 1440
  for noon in first..=calendar.whole_year(calendar.last_year).to + 1440 by 1440 {
    night = night_after(noon, limit)
    expect sun_elevation(night.from) <= limit and sun_elevation(night.to) <= limit
  }
}

test "the Milky Way runs through the Galactic Centre and the Southern Cross" {
  expect on_milky_way(0.0).angle_to(in_2000(position.at("17:45:37", "-28:56:10"))) < 0.05
  expect on_milky_way(300.0).angle_to(in_2000(position.at("12:26:36", "-63:06"))) < 0.5
}
