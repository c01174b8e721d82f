// A second way to find how much room a target has, for tests to judge the planner's estimate by. It
// looks at every minute by the almanac, and shares no code with openings.stet or session.stet.
import ./almanac
import ./calendar { Span, Year }
import ./calibrators { Calibrator }
import ./position { Position }
import ./sky
import ./target { Target }

// How far inside each limit a session has to stay. The first two are in degrees.
data Margins { elevation: F64, sun: F64, rising_minutes: Int, twilight_minutes: Int }

const no_margins = Margins { elevation: 0.0, sun: 0.0, rising_minutes: 0, twilight_minutes: 0 }

// These are what the planner may keep in hand.
const full_margins = Margins { elevation: 0.13, sun: 1.0, rising_minutes: 2, twilight_minutes: 6 }

// The real calibrator may be this many degrees off its listed position, so it has to clear each
// limit by that much.
const doubt = 0.3

// The lists below start this many minutes before the period, and end as many after it.
const lead = 10

// The least and the most exposure that a planner should find room for. `others` are the rest of its
// group, which have to keep the same limits throughout.
pub fn room_between(
  target: Target,
  year: Year,
  taken: [Span],
  others: [Target] = [],
) -> (Int, Int) {
  period = target.period(year)
  (from, to) = (period.from - lead, period.to + lead)
  heights = least((others + [target]).map(it => almanac.elevations(it.position, from, to)))
  angles = least((others + [target]).map(it => sun_angles(it.position, from, to)))
  open = [full_margins, no_margins].map(margins => open_minutes(target, period, taken, margins))

  var rooms = [0, 0]
  allowed: List<Calibrator> = if target.calibrator is :named(it) { [it] } else { calibrators.all }
  for calibrator in allowed {
    away = distance(calibrator, target)
    distances = others.map(it => distance(calibrator, it)) + [away]
    if distances.any(it => it <= doubt or it > F64(target.receiver.reach)) { continue }
    its_heights = almanac.elevations(calibrator.position, from, to).map(it => it - doubt)
    its_sun_angles = sun_angles(calibrator.position, from, to).map(it => it - doubt)
    day = days(target, calibrator.position, year, from, to)
    for i, margins in [full_margins, no_margins] {
      usable = List.filled_by(to - from, at => {
        open[i][at]
          and is_up(heights, at, margins)
          and is_up(its_heights, at, margins)
          and min(angles[at / 60], its_sun_angles[at / 60]) >= 10.0 + margins.sun
          and day[at - margins.rising_minutes] == day[at + margins.rising_minutes]
      })

      room = longest_runs(usable, day).sum(run => exposure_in(run, target.receiver.scan, away))
      rooms[i] = max(rooms[i], room)
    }
  }

  (rooms[0], rooms[1])
}

// A named calibrator is often a round number of degrees away, which arithmetic can make a hair
// more.
fn distance(calibrator: Calibrator, target: Target) -> F64 {
  almanac.angle_between(calibrator.position, target.position)
    - (if target.calibrator is :named(_) { 5e-7 } else { 0.0 })
}

fn least(lists: [List<F64>]) -> List<F64> {
  var found = copy lists[0]
  for list in lists[1..] {
    for at, value in list { found[at] = min(found[at], value) }
  }

  found
}

fn is_up(heights: [F64], at: Int, margins: Margins) -> Bool {
  slack = margins.rising_minutes
  min(heights[at - slack], heights[at + 1 + slack]) >= 15.0 + margins.elevation
}

// There's one for each hour, in which the Sun moves only 0.04°.
fn sun_angles(position: Position, from: Int, to: Int) -> List<F64> {
  List.filled_by(
    (to - from).ceil_div(60),
    hour => almanac.angle_to_sun(position, F64(from + 60 * hour)),
  )
}

// Which minutes are in the period, not taken and dark enough.
fn open_minutes(target: Target, period: Span, taken: [Span], margins: Margins) -> List<Bool> {
  from = period.from - lead
  var open = List.filled(period.minutes() + 2 * lead, false)
  for minute in period.from..period.to { open[minute - from] = true }

  if target.darkness.sun_below is some(limit) {
    dark = List.filled_by(open.size, at => almanac.sun_elevation(F64(from + at)) <= limit)
    slack = margins.twilight_minutes
    for at in lead..open.size - lead {
      if not (dark[at - slack] and dark[at + 1 + slack]) { open[at] = false }
    }
  }

  for span in taken {
    for minute in max(span.from, period.from)..min(span.to, period.to) {
      open[minute - from] = false
    }
  }

  open
}

// A target gets one session a day, and this numbers the day of each minute. A day starts when the
// target is lowest, or if only its calibrator sets, when that is. If neither sets and it needs the
// dark, it starts at noon. That's a choice and not a fact of the sky, so it goes by sky.stet.
fn days(target: Target, calibrator: Position, year: Year, from: Int, to: Int) -> List<Int> {
  (source, reference) = (sky.in_year(target.position, year), sky.in_year(calibrator, year))
  setting = if source.half_arc(15.1) < 180.0 {
    some(source)
  } else if reference.half_arc(15.1 + doubt) < 180.0 {
    some(reference)
  } else {
    none
  }

  if setting is none and target.darkness != :any_time {
    return List.filled_by(to - from, at => (from + at - 720) / 1440)
  }

  turned = (sky.sidereal_angle(from) - (setting else source).ra() + 180.0).floor_mod(360.0)
  List.filled_by(to - from, at => {
    (turned / 360.0 + F64(at) / sky.minutes_to_turn(360.0)).floor().to_int_clamped()
  })
}

// Each day's longest run of usable minutes.
fn longest_runs(usable: [Bool], day: [Int]) -> List<Int> {
  var longest: List<Int> = [0], run = 0
  for at in 1..usable.size {
    if day[at] != day[at - 1] {
      longest.push(0)
      run = 0
    }

    run = if usable[at] { run + 1 } else { 0 }
    longest[longest.size - 1] = max(longest[longest.size - 1], run)
  }

  longest
}

// Plays a session out by the technical case's Method, a scan at a time.
fn exposure_in(run: Int, scan: Int, calibrator_away: F64) -> Int {
  if run < 30 { return 0 }
  between_scans = if calibrator_away > 8.0 { 2 + 2 + 2 } else { 1 + 2 + 1 }
  var left = min(run, 480) - 5 - 8, exposure = 0
  while left > between_scans {
    this_scan = min(scan, left - between_scans)
    exposure += this_scan
    left -= this_scan + between_scans
  }

  exposure
}
