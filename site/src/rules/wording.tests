import ./almanac
import ./position { at }
import ./proposal { Proposal }
import ./samples { centaurus_a, naming, pasted, plan_of, proposal_of, sgr_a }

// Why its last target can't be observed.
fn last_reason(proposal: Proposal) -> Text {
  (planned, names) = (plan_of(proposal), Names(proposal.targets))
  entry = planned.entries[proposal.targets.size - 1]
  :flagged(problem) = entry.outcome else return "booked"
  explain(problem, entry, planned, names)
}

fn reason(targets: [Target]) -> Text { last_reason(proposal_of(targets)) }

test "a source on the equator is up for 2 × acos(sin 15° / cos 30.7°) of the sky's turn" {
  expect visibility(Target { position: at("06:00", "0") }, 2027)
    == "It climbs to 59.3°, and is above the 15° limit for 9 h 38 min a day."
  expect visibility(Target { position: at("06:00", "-80") }, 2027)
    == "It climbs to 40.7°, and never sinks below the 15° limit."
}

test "each flag is explained with its figures" {
  expect reason([Target { ..sgr_a, position: at("06:00", "+70") }])
    == "It never rises over the Karoo."
  expect reason([Target { ..sgr_a, position: at("06:00", "+44:20") }])
    == "It climbs to only 14.9°, and the dishes can't point below 15°."
  expect reason([Target { ..sgr_a, position: at("06:00", "+44:15") }]).starts_with("It only grazes")
  expect reason([Target { ..sgr_a, receiver: :s_band }])
    == "The S band needs a calibrator within 10°, and the nearest, J1830-3602, is 11.7° away."
  expect reason([Target { ..sgr_a, position: at("12:29:06.7", "+02:03:09"), receiver: :s_band }])
    == "The S band needs a calibrator within 10°. J1229+0203 may be the target itself, and the next, J1256-0547, is 10.4° away."
  expect reason([
    Target { ..sgr_a, position: at("13:30", "+43"), darkness: :full, season: :spring },
  ])
    == "In spring, it and a calibrator are never both up in the dark for long enough. A session needs 30 minutes, and a margin at each end."
}

test "a target that rises before dawn, ahead of its calibrator, isn't said to be never up" {
  place = at("01:00", "+30")
  last_morning = F64(calendar.month_start(2027, 6) - 1440 + 6 * 60)
  expect almanac.elevation(place, last_morning) > 15.0
  expect almanac.sun_elevation(last_morning + 60.0) < -1.0
  expect reason([Target { ..sgr_a, position: place, darkness: :sun_down, season: :autumn }])
    == "In autumn, it and a calibrator are never both up in the dark for long enough. A session needs 30 minutes, and a margin at each end."
}

// That is 92 whole sessions of 359 minutes, and 340 in the pass that is under way as June begins.
test "a target that needs too long is told how much room there is" {
  winter = Target { ..sgr_a, season: :winter }
  expect reason([Target { ..winter, flux: 1.0 }])
    == "It needs 2,041 h 40 min of exposure, and at one session a day, winter has room for 556 h 8 min."
  expect reason([Target { ..winter, flux: 2.0 }, Target { ..winter, flux: 2.0 }]).starts_with(
    "It needs 510 h 25 min of exposure, and at one session a day, the targets ahead of it leave room for "
  )
}

test "a season that can hold more than the room that's stated says what the room assumes" {
  winter = Target { ..sgr_a, season: :winter }
  twice = Plan([Target { ..winter, flux: 2.0 }, Target { ..winter, flux: 4.5 }], 2027)
  expect twice.sessions.sum(session => session.exposure) > 600 * 60
  expect reason([Target { ..winter, flux: 1.9 }])
    == "It needs 565 h 34 min of exposure, and at one session a day, winter has room for 556 h 8 min."
}

test "a target that only lacks the planner's margins isn't told that it never has 30 minutes" {
  place = at("15:30", "+43")
  calibrator = calibrators.nearest(place).position
  last_day = calendar.month_start(2027, 15) - 1440
  usable = List.filled_by(1440, at => F64(last_day + at)).count(minute => {
    almanac.sun_elevation(minute) <= -18.0
      and almanac.elevation(place, minute) >= 15.0
      and almanac.elevation(calibrator, minute) >= 15.3
  })

  expect usable > 30
  expect reason([
    Target { ..sgr_a, position: place, receiver: :uhf, darkness: :full, season: :summer },
  ])
    == "In summer, it and a calibrator are never both up in the dark for long enough. A session needs 30 minutes, and a margin at each end."
}

// survey.tests needs these limits to arrive at a flag's figure, so a reader needs them too.
test "every flag that speaks of room or of minutes gives the limit that it assumes" (
  problem: Problem,
  wish: samples.Wish,
) {
  var target = wish.target()
  if problem is :calibrator_too_far | :calibrator_too_near {
    target.calibrator = samples.choice("J0334-4008")
  }

  sentence = problem_text(problem, target, 2027, [])
  expect (sentence.contains("room") or sentence.contains("too little time"))
    == sentence.contains("at one session a day")
  expect sentence.contains("30 minutes")
    == (sentence.contains("margin") or sentence.contains("safely"))
}

test "the method gives every limit that the slow model of a target's room has" {
  limit =
    each("one session a day", "30 minutes", "8 h", "15°", "10°", "0.1°", "0.4°", "dusk and dawn")
  expect method.any(paragraph => paragraph.contains(limit))
}

test "a member that would fit alone is told which others it can't go with" {
  expect last_reason(pasted("W, 202.5, 47.2; A, 200, -42; B, 201, -42; D, 62, -62", group: "Field"))
    == "It would fit alone, but no calibrator serves it along with A and B. The L band needs one that's within 15° of them all, and over 0.3° from each."
  expect last_reason(pasted("{samples.grid(198.0, 8, -42.0, 5, 350)}; D, 62, -62", group: "Field"))
    .contains("along with P1, P2 and 38 others.")
  expect last_reason(pasted("E, 266.4, -29, 2; F, 267.4, -29, 2", group: "Field", season: :winter))
    == "It needs 510 h 25 min of exposure, and would fit alone. But at one session a day, and only while they can all be observed, there's too little time for it along with E."
}

test "a member that's crowded out is told that it's by the targets ahead of its group" {
  deep = Target { ..sgr_a, flux: 2.0, season: :winter }
  expect reason([deep, Target { ..deep, group: "Field" }])
    .contains("the targets ahead of its group leave room for")
}

test "a named calibrator that can't serve is given with its distance" {
  centaurus = Target { ..centaurus_a, receiver: :s_band }
  expect reason(naming("J1427-4206", [centaurus]))
    == "The investigator's calibrator, J1427-4206, is 11.4° away, and the S band's reach is 10°."
  expect reason(naming("J1325-3300", [centaurus])).contains("is 10.1° away")
  expect reason(naming("J0322-3712", [Target { position: at("03:22:41.7", "-37:12:30") }]))
    == "The investigator's calibrator, J0322-3712, is 0.1° away, and may be the target itself. It has to be over 0.3° away."
}

test "a target that's never up in the dark with its named calibrator isn't told that of any other" {
  target = Target { ..sgr_a, position: at("13:30", "+43"), darkness: :full, season: :spring }
  expect reason(naming("J1330+4000", [target]))
    .starts_with("In spring, it and J1330+4000 are never both up in the dark")
}

test "a named calibrator that's too low is named in the flag" {
  expect reason(naming("J1330+5000", [Target { ..sgr_a, position: at("13:30", "+40") }]))
    == "The investigator's calibrator, J1330+5000, is too low while the target is up. A session needs them both safely above the 15° limit for 30 minutes."
}
