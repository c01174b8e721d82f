import ./position { at }
import ./samples { Wish }
import ./target { Target }
import ./timetable { Row }

// Reads a length such as "1,000 h 1 min" back.
fn minutes_in(text: Str) -> Int {
  parts = text.replace(",", "").words().list()
  parts.chunks(2).list().sum(part => {
    (part[0].to_int() else panic("it's a number")) * if part[1] == "h" { 60 } else { 1 }
  })
}

test "a length reads back to the minute" (hours: u16, minutes: samples.Sixtieth) {
  expect minutes_in(length_text(Int(hours) * 60 + minutes)) == Int(hours) * 60 + minutes
}

fn figures(shown: Line) -> List<Int> {
  lengths = [shown.exposure, shown.calibration, shown.turning, shown.requested]
  [shown.sessions.to_int() else panic("it's a number")] + lengths.map(it => minutes_in(it))
}

fn added_up(rows: [Row]) -> List<Int> {
  [
    rows.size,
    rows.sum(row => row.exposure),
    rows.sum(row => row.calibration),
    rows.sum(row => row.turning),
    rows.sum(row => row.requested),
  ]
}

fn table_in(case: Case, title: Str) -> List<Line> {
  case.sections.filter(section => section.title == title).flat_map(section => section.lines)
}

test "the case's tables are what the committee would get by adding up the schedule" (
  first: Wish,
  second: Wish,
  year: calendar.Year,
) {
  // The last of these always fits, and takes more than one season.
  deep = Target { position: at("05:38", "-69"), flux: 1.8 }
  proposal = samples.proposal_of([first.target(), second.target(), deep], year: year)
  planned = samples.plan_of(proposal)
  (case, rows) = (write(proposal, planned), timetable.rows(planned, Names(proposal.targets)))
  seasons = table_in(case, "Hours by season")
  expect seasons.count(it => it.sessions != "0") >= 3
  for i, (name, months) in [
    ("Autumn", [3, 4, 5]),
    ("Winter", [6, 7, 8]),
    ("Spring", [9, 10, 11]),
    ("Summer", [12, 1, 2]),
  ] {
    in_season = rows.filter(row => months.has(row.date.month))
    expect seasons[i].label.starts_with(name) and in_season.all(row => row.season == name)
    expect figures(seasons[i]) == added_up(in_season)
  }

  targets = table_in(case, "Hours by target")
  expect targets.size == planned.entries.count(entry => not entry.is_flagged()) + 1
  for shown in targets + [seasons[4]] {
    expect figures(shown)
      == added_up(rows.filter(row => shown.label == "Total" or row.target == shown.label))
  }
}

test "the method promises the figures that are proved" {
  text = write(Proposal { year: 2027 }, Plan([], 2027)).plain_text()
  expect text.contains(
    "A session starts with 5 minutes of turning and 8 on the calibrator. Each scan of the target is followed by 2 more minutes on the calibrator. A turn between the two takes 1 minute, or 2 if they are over 8° apart."
  )
  expect text.contains(
    "A session lasts 8 h at most. The target and its calibrator are both above 15° throughout, and at least 10° from the Sun. No two sessions overlap."
  )
}
