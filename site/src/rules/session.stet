// One sitting at the telescope. It turns to the calibrator and takes a long look. Then it goes back
// and forth, so that every scan of the target has a visit to the calibrator on each side.
import ./calendar { Minute, Span }
import ./instrument { Turn, first_turn, first_visit, later_visit }

pub table Activity | label: Str {
  exposure         | "Exposure"
  calibration      | "Calibration"
  turning          | "Turning"
}

pub data Step { activity: Activity, minutes: Int }

fn Step.minutes_of(self, activity: Activity) -> Int {
  if @activity == activity { @minutes } else { 0 }
}

// The longest that a scan may be, and the time that it takes to turn to or from the calibrator.
pub data Rhythm { scan: Int, turn: Turn } where scan >= 1

// What each scan costs besides its exposure.
fn Rhythm.round_trip(self) -> Int { 2 * @turn + later_visit }

// How long a session with this much exposure lasts.
pub fn Rhythm.length_for(self, exposure: Int) -> Int {
  first_turn + first_visit + exposure + exposure.ceil_div(@scan) * @round_trip()
}

// The most exposure that fits in a session of this length.
pub fn Rhythm.exposure_in(self, length: Int) -> Size {
  claim every exposure: Size {
    if exposure >= 1 { (@length_for(exposure) <= length) == (exposure <= result) }
  }

  claim result == @exact_exposure_in(length)

  spare = max(length - first_turn - first_visit, 0)
  cycle = @scan + @round_trip()
  spare / cycle * @scan + max(spare % cycle - @round_trip(), 0)
}

// The same for proofs, whose sums can't use a function that might overflow.
pub spec fn Rhythm.exact_exposure_in(self, length: Int) -> Int {
  opaque

  spare = max(length - first_turn - first_visit, 0)
  round_trip = 2 * @turn + later_visit
  spare / (@scan + round_trip) * @scan + max(spare % (@scan + round_trip) - round_trip, 0)
}

pub type Session {
  pub readonly span: Span,
  pub readonly rhythm: Rhythm,
  pub readonly steps: List<Step>,
  pub readonly exposure: Int,
  pub readonly calibration: Int,
  pub readonly turning: Int,
}
  // The steps fill the session, with no minute left over.
  claim @span.to - @span.from == @exposure + @calibration + @turning
  claim @exposure == @steps.sum(step => step.minutes_of(:exposure))
  claim @calibration == @steps.sum(step => step.minutes_of(:calibration))
  claim @turning == @steps.sum(step => step.minutes_of(:turning))
  claim every step in @steps { step.minutes >= 1 }
  // After the opening turn and visit, it's all rounds of a turn, a scan, a turn and a visit.
  claim @steps.size == 2 + 4 * @exposure.ceil_div(@rhythm.scan) and @exposure >= 1
  claim every place, step in @steps { belongs_at(place, step, @rhythm) }
  // It has no more rounds than its exposure needs, so the request isn't padded.
  claim @calibration == first_visit + @exposure.ceil_div(@rhythm.scan) * later_visit
  claim @turning == first_turn + @exposure.ceil_div(@rhythm.scan) * 2 * @rhythm.turn

spec fn belongs_at(place: Int, step: Step, rhythm: Rhythm) -> Bool {
  if place % 2 == 0 {
    step.activity == :turning and step.minutes == if place == 0 { first_turn } else { rhythm.turn }
  } else if place % 4 == 1 {
    step.activity == :calibration
      and step.minutes == if place == 1 { first_visit } else { later_visit }
  } else {
    step.activity == :exposure and step.minutes <= rhythm.scan
  }
}

// Data that's taken without a visit on each side can't be calibrated.
pub proof fn no_scan_goes_uncalibrated(session: Session) {
  claim any step in session.steps { step.activity == :exposure }
  claim every place, step in session.steps {
    if step.activity == :exposure {
      2 <= place < session.steps.size - 2
        and session.steps[place - 2].activity == :calibration
        and session.steps[place - 1].activity == :turning
        and session.steps[place + 1].activity == :turning
        and session.steps[place + 2].activity == :calibration
    }
  }
}

pub fn Session.scans(self) -> Int { @steps.count(step => step.activity == :exposure) }

pub fn Session.new(start: Minute, exposure: Int, rhythm: Rhythm) -> Session {
  require exposure >= 1
  claim result.span == Span { from: start, to: start + rhythm.length_for(exposure) }
  claim result.exposure == exposure and result.rhythm == rhythm
  claim every step in result.steps { step.minutes_of(:exposure) <= rhythm.scan }

  turn = Step { activity: :turning, minutes: rhythm.turn }
  var steps: List<Step> = [
    Step { activity: :turning, minutes: first_turn },
    Step { activity: :calibration, minutes: first_visit },
  ]

  // The scans are as even as whole minutes allow.
  scans = exposure.ceil_div(rhythm.scan)
  var left = exposure, scans_left = scans
  while scans_left > 0 {
    invariant 0 <= scans_left <= left <= scans_left * rhythm.scan
    invariant steps.sum(step => step.minutes_of(:exposure)) == exposure - left
    invariant steps.sum(step => step.minutes_of(:calibration))
      == first_visit + (scans - scans_left) * later_visit
    invariant steps.sum(step => step.minutes_of(:turning))
      == first_turn + (scans - scans_left) * 2 * rhythm.turn
    invariant steps.size == 2 + 4 * (scans - scans_left)
    invariant every place, step in steps { step.minutes >= 1 and belongs_at(place, step, rhythm) }

    scan = left.ceil_div(scans_left)
    steps.push(turn)
    steps.push(Step { activity: :exposure, minutes: scan })
    steps.push(turn)
    steps.push(Step { activity: :calibration, minutes: later_visit })
    left -= scan
    scans_left -= 1
  }

  Session {
    span: Span { from: start, to: start + rhythm.length_for(exposure) },
    rhythm,
    steps,
    exposure,
    calibration: first_visit + scans * later_visit,
    turning: first_turn + scans * 2 * rhythm.turn,
  }
}
