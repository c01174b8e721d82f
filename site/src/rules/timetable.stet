// A plan's sessions as the rows of a table, in order of time.
import csv
import fields
import time
import ./booking { Booking }
import ./calendar { Minute, Span, Year, clock_text, date_at, season_at }
import ./names { Names }
import ./plan { Plan }
import ./position { Position }
import ./session { Session }
import ./sky

pub data Row {
  start: Minute,
  date: time.Date,
  hours: Text,
  sidereal: Text,
  season: Text,
  target: Text,
  calibrator: Text,
  lowest: F64,
  exposure: Int,
  calibration: Int,
  turning: Int,
  requested: Int,
  // Such as "A 11; B 11". It's empty for a target that has no group.
  members: Text,
}

pub Row is fields.Fields

pub fn rows(planned: Plan, names: Names) -> List<Row> {
  var found = List<Row>()
  for booking in planned.bookings() {
    for session in booking.sessions { found.push(row_for(session, booking, names)) }
  }

  found.sorted_by(row => row.start)
}

fn row_for(session: Session, booking: Booking, names: Names) -> Row {
  observed = booking.observed_in(session)
  portions = observed.map(((member, minutes)) => "{names.title(member)} {minutes}")
  positions = observed.map(((member, _)) => member.position) + [booking.calibrator.position]
  Row {
    start: session.span.from,
    date: date_at(session.span.from),
    hours: session.span.clock_text(),
    sidereal: "{sidereal_text(session.span.from)}–{sidereal_text(session.span.to)}",
    season: season_at(session.span.from).label,
    target: booking.title(names),
    calibrator: booking.calibrator.name,
    lowest: lowest_elevation(positions, session.span, booking.year),
    exposure: session.exposure,
    calibration: session.calibration,
    turning: session.turning,
    requested: session.span.minutes(),
    members: if booking.is_group() { portions.join("; ") } else { "" },
  }
}

fn sidereal_text(minute: Minute) -> Text {
  clock_text((sky.sidereal_angle(minute) * 4.0).round().to_int_clamped())
}

// The lowest that any of them gets. A calibrator near the pole may be lowest in mid-session.
fn lowest_elevation(positions: [Position], span: Span, year: Year) -> F64 {
  var lowest = 90.0
  for position in positions {
    source = sky.in_year(position, year)
    for minute in span.from..=span.to { lowest = min(lowest, source.elevation(minute)) }
  }

  lowest
}

pub fn csv_text(all: [Row]) -> Text {
  var sheet = csv.Writer.for_people(',')
  sheet.write_row([
    "Date", "SAST", "Sidereal time", "Season", "Target", "Calibrator", "Lowest elevation (deg)",
    "Exposure (min)", "Calibration (min)", "Turning (min)", "Requested (min)", "Members",
  ])
  for row in all {
    sheet.write_row([
      "{row.date}",
      row.hours,
      row.sidereal,
      row.season,
      row.target,
      row.calibrator,
      row.lowest.to_fixed(1),
      "{row.exposure}",
      "{row.calibration}",
      "{row.turning}",
      "{row.requested}",
      row.members,
    ])
  }

  "\u{feff}{sheet.take_text()}"  // Excel needs this mark to read UTF-8.
}
