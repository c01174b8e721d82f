import ./position { at }

const calibrator = Calibrator { name: "On the equator", position: at("100", "0") }

// A session of targets that lie these many degrees north of the calibrator.
pub fn session_of(start: Minute, exposures: [Size], degrees: [Int]) -> Session {
  members = degrees.map(dec => Target { position: at("100", "{dec}") })
  Session(Span { from: start, to: start + 9999 }, start, exposures, members, calibrator)
}

// Turns are t, visits are c, and scans are A, B and so on.
fn outline(session: Session) -> Text {
  session.steps
    .map(step => {
      letter = if step.member is some(i) { "ABCD"[i..i + 1] } else { step.activity.name[..1] }
      "{letter}{step.minutes}"
    })
    .join(" ")
}

test "each scan has a calibrator visit on both sides, and the scans are even" {
  session = session_of(100, [41], [9])
  expect outline(session) == "t5 c8 t2 A14 t2 c2 t2 A14 t2 c2 t2 A13 t2 c2"
  expect session.span == Span { from: 100, to: 172 }
  expect (session.exposure, session.calibration, session.turning) == (41, 14, 17)
  expect session.scans() == 3
}

test "an exposure that just fills its scans needs no more of them" {
  expect outline(session_of(0, [20], [1])) == "t5 c8 t1 A20 t1 c2"
}

test "a scan joins the current round if it fits whole, along with the turn to it" {
  expect outline(session_of(0, [9, 10, 10], [1, 2, 3])) == "t5 c8 t1 A9 t1 B10 t1 c2 t1 C10 t1 c2"
  expect outline(session_of(0, [10, 10], [1, 2])) == "t5 c8 t1 A10 t1 c2 t1 B10 t1 c2"
  expect outline(session_of(0, [9, 10], [-5, 5])) == "t5 c8 t1 A9 t1 c2 t1 B10 t1 c2"
  expect outline(session_of(0, [4, 25, 4], [1, 2, 3]))
    == "t5 c8 t1 A4 t1 B13 t1 c2 t1 B12 t1 C4 t1 c2"
}

test "each turn goes by its own distance, and a member with no minutes is passed by" {
  session = session_of(0, [4, 0, 4, 4], [12, -3, 11, 2])
  expect outline(session) == "t5 c8 t2 A4 t1 C4 t2 D4 t1 c2"
  expect [0, 1, 2].map(member => session.exposure_of(member)) == [4, 0, 4]
}

test "a session's room for exposure is what its overheads leave" {
  rhythm = Rhythm { scan: 20, turn: 1 }
  expect [-5, 17, 18, 37, 41, 42, 480].map(length => rhythm.exposure_in(length))
    == [0, 0, 1, 20, 20, 21, 387]
}

test "a turn between two members that are exactly 8° apart takes one minute" {
  south = each(-89..36)
  expect session_of(0, [1, 1], [south, south + 8]).steps[4].minutes == 1
  expect session_of(0, [1, 1], [south, south + 9]).steps[4].minutes == 2
}
