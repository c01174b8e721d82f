// Where things are in the sky over the telescope. Angles are in degrees, and are good to about a
// hundredth of one. The formulas are the Astronomical Almanac's short ones.
import ./calendar { Minute, Span, Year }
import ./instrument
import ./position { Position }

const j2000: Minute = 840  // This is noon in Greenwich on 1 January 2000.
const obliquity = 23.4393
const precession_a_year = 0.013969
const spin_a_minute = 360.98564736629 / 1440.0

// A unit vector. z points to the north pole, and x to where right ascension is zero.
pub data Direction { x: F64, y: F64, z: F64 }

fn sin(degrees: F64) -> F64 { degrees.floor_mod(360.0).to_radians().sin() }
fn cos(degrees: F64) -> F64 { degrees.floor_mod(360.0).to_radians().cos() }

pub fn toward(ra: F64, dec: F64) -> Direction {
  Direction { x: cos(dec) * cos(ra), y: cos(dec) * sin(ra), z: sin(dec) }
}

pub fn Direction.ra(self) -> F64 { @y.atan2(@x).to_degrees().floor_mod(360.0) }
pub fn Direction.dec(self) -> F64 { @z.clamp(-1.0, 1.0).asin().to_degrees() }

pub fn Direction.angle_to(self, other: Direction) -> F64 {
  (@x * other.x + @y * other.y + @z * other.z).clamp(-1.0, 1.0).acos().to_degrees()
}

fn Direction.turned_about_x(self, angle: F64) -> Direction {
  Direction { x: @x, y: @y * cos(angle) - @z * sin(angle), z: @y * sin(angle) + @z * cos(angle) }
}

fn Direction.turned_about_z(self, angle: F64) -> Direction {
  Direction { x: @x * cos(angle) - @y * sin(angle), y: @x * sin(angle) + @y * cos(angle), z: @z }
}

// Where one gets by going `distance` degrees from here. `bearing` says which way.
pub fn Direction.moved(self, distance: F64, bearing: F64) -> Direction {
  toward(bearing, 90.0 - distance).turned_about_x(90.0 - @dec()).turned_about_z(@ra() + 90.0)
}

pub fn in_2000(position: Position) -> Direction {
  toward(position.ra.degrees(), position.dec.degrees())
}

pub fn angle_between(one: Position, other: Position) -> F64 {
  in_2000(one).angle_to(in_2000(other))
}

// This is the distance that every limit goes by. It's rounded, more finely than a position is
// given, so that exactly 0.3°, 8° or the reach isn't taken for a hair more.
pub fn degrees_between(one: Position, other: Position) -> F64 {
  angle_between(one, other).round_to(6)
}

// Where a J2000 position is halfway through an observing year. Precession has moved it round the
// ecliptic's pole by then, which changes its rising by a minute or two.
pub fn in_year(position: Position, year: Year) -> Direction {
  drift = (F64(year - 2000) + 2.0 / 3.0) * precession_a_year
  in_2000(position).turned_about_x(-obliquity).turned_about_z(drift).turned_about_x(obliquity)
}

const solstice = toward(90.0, obliquity)

pub fn on_ecliptic(longitude: F64) -> Direction {
  along = sin(longitude)
  Direction { x: cos(longitude), y: along * solstice.y, z: along * solstice.z }
}

pub fn on_milky_way(longitude: F64) -> Direction {
  toward(longitude - 32.93, 0.0).turned_about_x(62.87).turned_about_z(282.86)
}

pub fn sun_at(minute: Minute) -> Direction {
  days = F64(minute - j2000) / 1440.0
  anomaly = 357.528 + 0.9856003 * days
  on_ecliptic(280.46 + 0.9856474 * days + 1.915 * sin(anomaly) + 0.02 * sin(2.0 * anomaly))
}

// The right ascension that's overhead, which is the local sidereal time.
pub fn sidereal_angle(minute: Minute) -> F64 {
  (280.46061837 + instrument.longitude + F64(minute - j2000) * spin_a_minute).floor_mod(360.0)
}

pub fn zenith_at(minute: Minute) -> Direction {
  toward(sidereal_angle(minute), instrument.latitude)
}

pub fn Direction.elevation_under(self, zenith: Direction) -> F64 { 90.0 - @angle_to(zenith) }

pub fn Direction.elevation(self, minute: Minute) -> F64 { @elevation_under(zenith_at(minute)) }

pub fn sun_elevation(minute: Minute) -> F64 { sun_at(minute).elevation(minute) }

pub fn Direction.highest_elevation(self) -> F64 { 90.0 - (@dec() - instrument.latitude).abs() }

// How far the sky turns between this direction's highest point and its sinking to `elevation`.
// It's 0 if it never gets that high, and 180 if it never gets that low.
pub fn Direction.half_arc(self, elevation: F64) -> F64 {
  swing = max(cos(instrument.latitude) * @x.hypot(@y), 1e-12)
  ((sin(elevation) - sin(instrument.latitude) * @z) / swing).clamp(-1.0, 1.0).acos().to_degrees()
}

pub fn minutes_to_turn(degrees: F64) -> F64 { degrees / spin_a_minute }

// The minute nearest to `near` at which this direction is highest.
pub fn Direction.transit(self, near: Minute) -> Minute {
  still_to_turn = (@ra() - sidereal_angle(near) + 180.0).floor_mod(360.0) - 180.0
  near + minutes_to_turn(still_to_turn).round().to_int_clamped()
}

// From rising above `elevation` to sinking below it, in the pass that peaks nearest to `near`.
pub fn Direction.pass(self, near: Minute, elevation: F64) -> Span {
  // The peak is rounded to a minute, so half of one is kept in hand at each end.
  half = (minutes_to_turn(@half_arc(elevation)) - 0.5).floor().to_int_clamped(low: 0)
  peak = @transit(near)
  Span { from: peak - half, to: peak + half }
}

// From the Sun's sinking below `elevation` after this noon, to its rising above it again.
pub fn night_after(noon: Minute, elevation: F64) -> Span {
  // The Sun is taken where it is at about dusk and dawn, since it moves a degree a day. That's
  // good to three minutes, which are left off each end.
  Span {
    from: sun_at(noon + 450).pass(noon, elevation).to + 3,
    to: sun_at(noon + 1060).pass(noon + 1440, elevation).from - 3,
  }
}
