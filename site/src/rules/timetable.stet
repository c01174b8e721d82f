// A plan's sessions as the rows of a table, in order of time.
import csv
import fields
import time
import ./booking { Booking }
import ./calendar { Minute, clock_text, date_at, season_at }
import ./plan { Plan }
import ./session { Session }
import ./sky

pub data Row {
  start: Minute,
  date: time.Date,
  hours: Text,
  sidereal: Text,
  season: Text,
  target: Text,
  calibrator: Text,
  lowest: F64,
  exposure: Int,
  calibration: Int,
  turning: Int,
  requested: Int,
}

pub Row is fields.Fields

pub fn rows(planned: Plan) -> List<Row> {
  var found = List<Row>()
  for booking in planned.bookings() {
    for session in booking.sessions { found.push(row_for(session, booking)) }
  }

  found.sorted_by(row => row.start)
}

fn row_for(session: Session, booking: Booking) -> Row {
  Row {
    start: session.span.from,
    date: date_at(session.span.from),
    hours: session.span.clock_text(),
    sidereal: "{sidereal_text(session.span.from)}–{sidereal_text(session.span.to)}",
    season: season_at(session.span.from).label,
    target: booking.first().title(),
    calibrator: booking.calibrator.name,
    lowest: lowest_elevation(session, booking),
    exposure: session.exposure,
    calibration: session.calibration,
    turning: session.turning,
    requested: session.span.minutes(),
  }
}

fn sidereal_text(minute: Minute) -> Text {
  clock_text((sky.sidereal_angle(minute) * 4.0).round().to_int_clamped())
}

// The lowest that either source gets. A calibrator near the pole may be lowest in mid-session.
fn lowest_elevation(session: Session, booking: Booking) -> F64 {
  var lowest = 90.0
  for position in [booking.first().position, booking.calibrator.position] {
    source = sky.in_year(position, booking.year)
    for minute in session.span.from..=session.span.to {
      lowest = min(lowest, source.elevation(minute))
    }
  }

  lowest
}

pub fn csv_text(all: [Row]) -> Text {
  var sheet = csv.Writer.for_people(',')
  sheet.write_row([
    "Date", "SAST", "Sidereal time", "Season", "Target", "Calibrator", "Lowest elevation (deg)",
    "Exposure (min)", "Calibration (min)", "Turning (min)", "Requested (min)",
  ])
  for row in all {
    sheet.write_row([
      "{row.date}",
      row.hours,
      row.sidereal,
      row.season,
      row.target,
      row.calibrator,
      row.lowest.to_fixed(1),
      "{row.exposure}",
      "{row.calibration}",
      "{row.turning}",
      "{row.requested}",
    ])
  }

  "\u{feff}{sheet.take_text()}"  // Excel needs this mark to read UTF-8.
}
