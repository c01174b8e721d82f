// Ways for the rules' tests to read what becomes of some targets in 2027.
import ./booking { Booking }
import ./budget { Budget }
import ./plan { Plan }
import ./target { Target }

// For each target, its calibrator's name or else its flag.
pub fn verdicts(targets: [Target]) -> List<Text> {
  planned = Plan(targets, 2027)
  planned.entries.map(entry => match entry.outcome {
    :booked => (planned.booking_of(entry) else panic("it's booked")).calibrator.name
    :flagged(problem) => problem.label()
  })
}

pub fn verdict(target: Target) -> Text { verdicts([target])[0] }

// The minutes requested, as exposure + calibration + turning, and the number of sessions.
pub fn sum_of(targets: [Target]) -> Text {
  spent = Budget.of(Plan(targets, 2027).sessions)
  "{spent.requested} = {spent.exposure} + {spent.calibration} + {spent.turning} in {spent.sessions}"
}

pub fn only_booking(targets: [Target]) -> Booking {
  [only] = Plan(targets, 2027).bookings() else panic("there's one booking")
  only
}

// The minutes that each member's scans add up to.
pub fn exposures(booking: Booking) -> List<Int> {
  List.filled_by(booking.members.size, i => booking.sessions.sum(it => it.exposure_of(i)))
}
