// J2000 positions, as astronomers write them.
import json { Json }

const centiseconds_a_degree = 24_000
const deciarcseconds_a_degree = 36_000
const number_bytes = ascii_set("0123456789.")

pub data RightAscension { centiseconds: Int } where 0 <= centiseconds < 8_640_000
pub data Declination { deciarcseconds: Int } where -3_240_000 <= deciarcseconds <= 3_240_000

pub data Position { ra: RightAscension, dec: Declination }
Position is Json

pub fn RightAscension.degrees(self) -> F64 { F64(@centiseconds) / F64(centiseconds_a_degree) }
pub fn Declination.degrees(self) -> F64 { F64(@deciarcseconds) / F64(deciarcseconds_a_degree) }

pub RightAscension is Shown {
  fn text(self) -> Text { sexagesimal(@centiseconds, places: 2) }
}

pub Declination is Shown {
  fn text(self) -> Text {
    sign = if @deciarcseconds < 0 { "-" } else { "+" }
    "{sign}{sexagesimal(@deciarcseconds.abs(), places: 1)}"
  }
}

pub RightAscension is FromText {
  misfit = "must be hours such as 13:25:27.6, or degrees under 360"

  // A lone number is in degrees, unless it ends in "h" or a colon.
  fn read(text: Str) -> RightAscension? {
    parts = try split_parts(text, [": h d °", ": m", "s"])
    says_degrees = text.contains("°") or text.contains("d")
    is_hours = not says_degrees and (parts.size > 1 or text.contains("h") or text.contains(":"))
    degrees = (try add_parts(parts)) * (if is_hours { 15.0 } else { 1.0 })
    if degrees >= 360.0 { return none }
    centiseconds = try (degrees * F64(centiseconds_a_degree)).round().to_int()
    RightAscension { centiseconds: centiseconds.floor_mod(8_640_000) }
  }
}

pub Declination is FromText {
  misfit = "must be degrees from -90 to +90, such as -43:01:09"

  // The sign is taken off first, since "-00:30" has no other way to be negative.
  fn read(text: Str) -> Declination? {
    signed = text.trim().replace("−", "-").replace("–", "-")
    digits = signed.strip_prefix("-") else signed.strip_prefix("+") else signed[..]
    degrees = try add_parts(try split_parts(digits, [": d °", ": m ' ′", "s \" \u{2033}"]))
    if degrees > 90.0 { return none }
    size = try (degrees * F64(deciarcseconds_a_degree)).round().to_int()
    Declination { deciarcseconds: if signed.starts_with("-") { -size } else { size } }
  }
}

// For positions that are written in the source.
pub fn at(ra: Str, dec: Str) -> Position {
  Position {
    ra: RightAscension.read(ra) else panic("{ra} is a right ascension"),
    dec: Declination.read(dec) else panic("{dec} is a declination"),
  }
}

// The one to three unsigned numbers in a text such as "13h25m27.6s" or "13:25". `marks` has the
// signs that may follow each of them, so "30m" isn't taken for 30 degrees.
fn split_parts(text: Str, marks: [Str]) -> List<F64>? {
  var parts = List<F64>(), rest = text.trim()
  for allowed in marks {
    size = rest.bytes.skip(0, number_bytes)
    parts.push(try rest[..size].to_float())
    rest = rest[size..].trim()
    if allowed.words().list().first_where(mark => rest.starts_with(mark)) is some(mark) {
      rest = rest[mark.size..].trim()
    }

    if rest.is_empty() { return parts }
  }

  none
}

// Each part counts sixtieths of the one before, and only the last may have a fraction.
fn add_parts(parts: [F64]) -> F64? {
  var total = 0.0
  for place, part in parts {
    if place > 0 and part >= 60.0 { return none }
    if place < parts.size - 1 and part != part.floor() { return none }
    total += part / 60.0.powi(place)
  }

  total
}

// Writes a count of small parts of a second as "13:25:27.60".
fn sexagesimal(count: Int, places: Size) -> Text {
  per_second = 10.pow(places)
  seconds = count / per_second
  clock = [seconds / 3600, seconds / 60 % 60, seconds % 60].map(part => part.zero_pad(2)).join(":")
  "{clock}.{(count % per_second).zero_pad(places)}"
}
