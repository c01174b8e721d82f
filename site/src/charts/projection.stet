// Hammer's map of the whole sky. Twelve hours is in the middle, and east is to the left.
import ../rules/sky { Direction }
import ./points { Point }

pub const width = 560.0
pub const height = 284.0
pub const center = Point { x: width / 2.0, y: height / 2.0 }
pub const half_width = 272.0
pub const half_height = 136.0

pub fn project(ra: F64, dec: F64) -> Point {
  (across, up) = (((180.0 - ra) / 2.0).to_radians(), dec.to_radians())
  scale = (1.0 + up.cos() * across.cos()).sqrt()
  Point {
    x: center.x + half_width * up.cos() * across.sin() / scale,
    y: center.y - half_height * up.sin() / scale,
  }
}

pub fn place(direction: Direction) -> Point { project(direction.ra(), direction.dec()) }

fn steps(from: F64, to: F64) -> List<F64> {
  List.filled_by(61, i => from + (to - from) * F64(i) / 60.0)
}

pub fn parallel(dec: F64) -> List<Point> { steps(0.0, 360.0).map(ra => project(ra, dec)) }
pub fn meridian(ra: F64) -> List<Point> { steps(-90.0, 90.0).map(dec => project(ra, dec)) }

// The outline of all that's north of a declination.
pub fn north_of(dec: F64) -> List<Point> {
  parallel(dec)
    + steps(dec, 90.0).map(up => project(360.0, up))
    + steps(90.0, dec).map(up => project(0.0, up))
}

// A closed curve on the sky, as lines that are broken where it runs off the map's edge.
pub fn loop_through(direction_at: fn(F64) -> Direction) -> List<List<Point>> {
  var lines: List<List<Point>> = [[]], last_ra = direction_at(0.0).ra()
  for degrees in 0..=360 by 2 {
    direction = direction_at(F64(degrees))
    if (direction.ra() - last_ra).abs() > 180.0 { lines.push([]) }
    lines[lines.size - 1].push(place(direction))
    last_ra = direction.ra()
  }

  lines
}

// All that's just this many degrees from a direction.
pub fn ring(around: Direction, radius: Int) -> List<List<Point>> {
  loop_through(bearing => around.moved(F64(radius), bearing))
}
