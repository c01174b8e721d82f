// A second model of the sky, for tests to judge the first by. It follows Jean Meeus's Astronomical
// Algorithms, with angles in place of vectors, and shares no code with sky.stet.
import ./position { Position }

fn sin(degrees: F64) -> F64 { degrees.floor_mod(360.0).to_radians().sin() }
fn cos(degrees: F64) -> F64 { degrees.floor_mod(360.0).to_radians().cos() }

// Julian centuries since J2000, from the page's minutes.
fn centuries(minute: F64) -> F64 { (minute / 1440.0 - 14.0 / 24.0) / 36525.0 }

fn greenwich_angle(minute: F64) -> F64 {
  t = centuries(minute)
  (280.46061837 + 360.98564736629 * t * 36525.0 + 0.000387933 * t * t).floor_mod(360.0)
}

fn precessed(position: Position, minute: F64) -> (F64, F64) {
  t = centuries(minute)
  zeta = (2306.2181 * t + 0.30188 * t * t) / 3600.0
  z = (2306.2181 * t + 1.09468 * t * t) / 3600.0
  theta = (2004.3109 * t - 0.42665 * t * t) / 3600.0
  (ra, dec) = (position.ra.degrees() + zeta, position.dec.degrees())
  a = cos(dec) * sin(ra)
  b = cos(theta) * cos(dec) * cos(ra) - sin(theta) * sin(dec)
  c = sin(theta) * cos(dec) * cos(ra) + cos(theta) * sin(dec)
  (a.atan2(b).to_degrees() + z, c.atan2(a.hypot(b)).to_degrees())
}

fn sun(minute: F64) -> (F64, F64) {
  t = centuries(minute)
  anomaly = 357.52911 + 35999.05029 * t
  center = (1.914602 - 0.004817 * t) * sin(anomaly) + 0.019993 * sin(2.0 * anomaly)
  node = 125.04 - 1934.136 * t
  longitude = 280.46646 + 36000.76983 * t + center - 0.00569 - 0.00478 * sin(node)
  tilt = 23.439291 - 0.0130042 * t + 0.00256 * cos(node)
  ra = (cos(tilt) * sin(longitude)).atan2(cos(longitude)).to_degrees()
  (ra.floor_mod(360.0), (sin(tilt) * sin(longitude)).asin().to_degrees())
}

fn between(a: (F64, F64), b: (F64, F64)) -> F64 {
  (sin(a.1) * sin(b.1) + cos(a.1) * cos(b.1) * cos(a.0 - b.0)).clamp(-1.0, 1.0).acos().to_degrees()
}

fn zenith(minute: F64) -> (F64, F64) { (greenwich_angle(minute) + 21.4, -30.7) }

pub fn elevation(position: Position, minute: F64) -> F64 {
  90.0 - between(precessed(position, minute), zenith(minute))
}

// The elevation at each of these minutes. Precession is worked out once a day, to save time.
pub fn elevations(position: Position, from: Int, to: Int) -> List<F64> {
  var found = List<F64>(), place = (0.0, 0.0)
  for minute in from..to {
    if (minute - from) % 1440 == 0 { place = precessed(position, F64(minute)) }
    found.push(90.0 - between(place, zenith(F64(minute))))
  }

  found
}

pub fn sun_elevation(minute: F64) -> F64 { 90.0 - between(sun(minute), zenith(minute)) }

pub fn angle_to_sun(position: Position, minute: F64) -> F64 {
  between(precessed(position, minute), sun(minute))
}

pub fn angle_between(a: Position, b: Position) -> F64 {
  between((a.ra.degrees(), a.dec.degrees()), (b.ra.degrees(), b.dec.degrees()))
}

// For comparing with a limit. Sources are often a round number of degrees apart, which arithmetic
// can make a hair more.
pub fn distance(a: Position, b: Position) -> F64 { angle_between(a, b) - 5e-7 }

fn minute_of(julian_day: F64) -> F64 { (julian_day - 2451544.5) * 1440.0 + 120.0 }

test "this model gives the answers to Meeus's examples 12.a, 21.b and 25.a" {
  expect greenwich_angle(minute_of(2446895.5)).is_near(197.693195, 1e-5)
  (ra, dec) = precessed(position.at("41.054063", "49.227750"), minute_of(2462088.69))
  expect ra.is_near(41.547214, 1e-4) and dec.is_near(49.348483, 1e-4)
  (sun_ra, sun_dec) = sun(minute_of(2448908.5))
  expect sun_ra.is_near(198.38083, 1e-3) and sun_dec.is_near(-7.78507, 1e-3)
}
