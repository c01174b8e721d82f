// Reads targets from what someone has typed or pasted.
import ./exposure
import ./names { NamedTarget }
import ./position { Declination, Position, RightAscension }
import ./target { Target }

pub data Unreadable { reason: Text }

// A blank signal leaves the usual one.
pub fn read(name: Str, ra: Str, dec: Str, flux: Str = "") -> NamedTarget {
  if name.is_blank() { fail Unreadable { reason: "The target needs a name." } }
  var target = Target {
    position: Position {
      ra: RightAscension.read(ra)
        else fail Unreadable { reason: "The right ascension {RightAscension.misfit}." },
      dec: Declination.read(dec)
        else fail Unreadable { reason: "The declination {Declination.misfit}." },
    },
  }

  if not flux.is_blank() {
    target.flux = exposure.read_flux(flux)
      else fail Unreadable { reason: "The signal {exposure.flux_rule}." }
  }

  NamedTarget { name: name.trim(), target }
}

// A mistake has to be mended before the list is added, and a note doesn't.
pub data Listing {
  targets: List<NamedTarget> = [],
  mistakes: List<Text> = [],
  notes: List<Text> = [],
}

// Reads a line such as "Pictor A, 05:19:49.7, -45:46:44, 30" for each target. The flux is optional.
pub fn read_list(text: Str) -> Listing {
  var listing = Listing {}
  for index, line in text.lines() {
    if line.is_blank() { continue }
    if line.trim().starts_with("#") {
      listing.notes.push("Line {index + 1} starts with #, so it's left out.")
      continue
    }

    target = read_line(line) catch e {
      listing.mistakes.push("Line {index + 1}: {e.reason}")
      continue
    }

    listing.targets.push(target)
  }

  listing
}

fn read_line(line: Str) -> NamedTarget {
  if has_decimal_comma(line) {
    fail Unreadable {
      reason: "Use a decimal point, as in -20.5. If the comma parts two cells, put a space after it.",
    }
  }

  // A spreadsheet's cells come with tabs between them, and may have commas inside.
  cells = line.split(if line.has('\t') { '\t' } else { ',' }).list()
  match cells {
    [name, ra, dec] => read(name, ra, dec)
    [name, ra, dec, flux] => read(name, ra, dec, flux: flux)
    else => fail Unreadable {
      reason: "Give a name, a right ascension and a declination, with commas between.",
    }
  }
}

// Where she puts a space after one comma, another that's between two digits is likely part of a
// number. Without such a space there's no telling.
fn has_decimal_comma(line: Str) -> Bool {
  if line.has('\t') or not line.contains(", ") { return false }
  for at in 1..line.size - 1 {
    if line[at] == ',' and line[at - 1].is_digit() and line[at + 1].is_digit() { return true }
  }

  false
}
