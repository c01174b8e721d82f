fn outline(session: Session) -> Text {
  session.steps.map(step => "{step.activity.name[..1]}{step.minutes}").join(" ")
}

test "each scan has a calibrator visit on both sides, and the scans are even" {
  session = Session(100, 41, Rhythm { scan: 20, turn: 2 })
  expect outline(session) == "t5 c8 t2 e14 t2 c2 t2 e14 t2 c2 t2 e13 t2 c2"
  expect session.span == Span { from: 100, to: 172 }
  expect (session.exposure, session.calibration, session.turning) == (41, 14, 17)
  expect session.scans() == 3
}

test "an exposure that just fills its scans needs no more of them" {
  expect outline(Session(0, 20, Rhythm { scan: 20, turn: 1 })) == "t5 c8 t1 e20 t1 c2"
}

test "a session's room for exposure is what its overheads leave" {
  rhythm = Rhythm { scan: 20, turn: 1 }
  expect [-5, 17, 18, 37, 41, 42, 480].map(length => rhythm.exposure_in(length))
    == [0, 0, 1, 20, 20, 21, 387]
}
