// A second way to find how much room a target has, for tests to judge the planner's estimate by. It
// looks at every minute by the almanac, and shares no code with openings.stet or session.stet.
import ./almanac
import ./calendar { Span, Year }
import ./calibrators { Calibrator }
import ./position { Position }
import ./sky
import ./target { Target }

// How far inside each limit a session has to stay. The first two are in degrees.
data Margins { elevation: F64, sun: F64, rising_minutes: Int, twilight_minutes: Int }

const no_margins = Margins { elevation: 0.0, sun: 0.0, rising_minutes: 0, twilight_minutes: 0 }

// These are what the planner may keep in hand.
const full_margins = Margins { elevation: 0.13, sun: 1.0, rising_minutes: 2, twilight_minutes: 6 }

// The real calibrator may be this many degrees off its listed position, so it has to clear each
// limit by that much.
const doubt = 0.3

// The lists below start this many minutes before the period, and end as many after it.
const lead = 10

// The least and the most exposure that a planner should find room for. `others` are the rest of its
// group, which have to keep the same limits throughout.
pub fn room_between(
  target: Target,
  year: Year,
  taken: [Span],
  others: [Target] = [],
) -> (Int, Int) {
  period = target.period(year)
  (from, to) = (period.from - lead, period.to + lead)
  heights = least((others + [target]).map(it => almanac.elevations(it.position, from, to)))
  angles = least((others + [target]).map(it => sun_angles(it.position, from, to)))
  open = [full_margins, no_margins].map(margins => open_minutes(target, period, taken, margins))

  var rooms = [0, 0]
  allowed: List<Calibrator> = if target.calibrator is :named(it) { [it] } else { calibrators.all }
  for calibrator in allowed {
    away = almanac.distance(calibrator.position, target.position)
    distances = others.map(it => almanac.distance(calibrator.position, it.position)) + [away]
    if distances.any(it => it <= doubt or it > F64(target.receiver.reach)) { continue }
    its_heights = almanac.elevations(calibrator.position, from, to).map(it => it - doubt)
    its_sun_angles = sun_angles(calibrator.position, from, to).map(it => it - doubt)
    day = days(target, calibrator.position, year, from, to)
    has_no_break =
      target.darkness == :any_time and setting_one(target, calibrator.position, year) is none
    for i, margins in [full_margins, no_margins] {
      usable = List.filled_by(to - from, at => {
        open[i][at]
          and is_up(heights, at, margins)
          and is_up(its_heights, at, margins)
          and min(angles[at / 60], its_sun_angles[at / 60]) >= 10.0 + margins.sun
      })

      // Each of these gives every day one free time.
      var ways: List<List<Int>> = [longest_runs(usable, day, margins.rising_minutes)]
      if has_no_break and margins == full_margins { ways.push(whole_runs(usable, day)) }
      if has_no_break and margins == no_margins {
        ways.extend([runs_in_reach(usable, day), runs_in_reach(usable, noons(from, to))])
      }

      for runs in ways {
        rooms[i] = max(rooms[i], runs.sum(run => exposure_in(run, target.receiver.scan, away)))
      }
    }
  }

  (rooms[0], rooms[1])
}

fn least(lists: [List<F64>]) -> List<F64> {
  var found = copy lists[0]
  for list in lists[1..] {
    for at, value in list { found[at] = min(found[at], value) }
  }

  found
}

fn is_up(heights: [F64], at: Int, margins: Margins) -> Bool {
  slack = margins.rising_minutes
  min(heights[at - slack], heights[at + 1 + slack]) >= 15.0 + margins.elevation
}

// There's one for each hour, in which the Sun moves only 0.04°.
fn sun_angles(position: Position, from: Int, to: Int) -> List<F64> {
  List.filled_by(
    (to - from).ceil_div(60),
    hour => almanac.angle_to_sun(position, F64(from + 60 * hour)),
  )
}

// Which minutes are in the period, not taken and dark enough.
fn open_minutes(target: Target, period: Span, taken: [Span], margins: Margins) -> List<Bool> {
  from = period.from - lead
  var open = List.filled(period.minutes() + 2 * lead, false)
  for minute in period.from..period.to { open[minute - from] = true }

  if target.darkness.sun_below is some(limit) {
    dark = List.filled_by(open.size, at => almanac.sun_elevation(F64(from + at)) <= limit)
    slack = margins.twilight_minutes
    for at in lead..open.size - lead {
      if not (dark[at - slack] and dark[at + 1 + slack]) { open[at] = false }
    }
  }

  for span in taken {
    for minute in max(span.from, period.from)..min(span.to, period.to) {
      open[minute - from] = false
    }
  }

  open
}

// A target gets one session a day, and this numbers the day of each minute. A day starts when the
// target is lowest, or if only its calibrator sets, when that is. If neither sets and it needs the
// dark, it starts at noon. That's a choice and not a fact of the sky, so it goes by sky.stet.
fn days(target: Target, calibrator: Position, year: Year, from: Int, to: Int) -> List<Int> {
  setting = setting_one(target, calibrator, year)
  if setting is none and target.darkness != :any_time { return noons(from, to) }

  lowest = setting else sky.in_year(target.position, year)
  turned = (sky.sidereal_angle(from) - lowest.ra() + 180.0).floor_mod(360.0)
  List.filled_by(to - from, at => {
    (turned / 360.0 + F64(at) / sky.minutes_to_turn(360.0)).floor().to_int_clamped()
  })
}

fn noons(from: Int, to: Int) -> List<Int> {
  List.filled_by(to - from, at => (from + at - 720) / 1440)
}

fn setting_one(target: Target, calibrator: Position, year: Year) -> sky.Direction? {
  (source, reference) = (sky.in_year(target.position, year), sky.in_year(calibrator, year))
  if source.half_arc(15.1) < 180.0 { return source }
  if reference.half_arc(15.1 + doubt) < 180.0 { reference } else { none }
}

// Each day's longest run of usable minutes, which keeps `slack` minutes from the day's ends.
fn longest_runs(usable: [Bool], day: [Int], slack: Int) -> List<Int> {
  var longest: List<Int> = [0], run = 0
  for at in 1..usable.size {
    if day[at] != day[at - 1] {
      longest.push(0)
      run = 0
    }

    run = if usable[at] and day[at - slack] == day[at + slack] { run + 1 } else { 0 }
    longest[longest.size - 1] = max(longest[longest.size - 1], run)
  }

  longest
}

fn unbroken_runs(usable: [Bool]) -> List<Span> {
  var runs = List<Span>()
  for at in 1..usable.size {
    if usable[at] and not usable[at - 1] { runs.push(Span { from: at, to: at }) }
    if usable[at] { runs[runs.size - 1].to += 1 }
  }

  runs
}

// Where nothing sets, an unbroken run counts whole, wherever it falls. A planner can always give it
// to the day that has its middle.
fn whole_runs(usable: [Bool], day: [Int]) -> List<Int> {
  var longest = Map<Int, Int>()
  for run in unbroken_runs(usable) {
    edit best = longest.get_or_insert(day[run.middle()], 0)
    best = max(best, run.minutes())
  }

  longest.values()
}

// At one session a day, none can do better than the whole of the longest run that reaches each day.
fn runs_in_reach(usable: [Bool], day: [Int]) -> List<Int> {
  var longest = Map<Int, Int>()
  for run in unbroken_runs(usable) {
    for number in day[run.from]..=day[run.to - 1] {
      edit best = longest.get_or_insert(number, 0)
      best = max(best, run.minutes())
    }
  }

  longest.values()
}

// Plays a session out by the technical case's Method, a scan at a time.
fn exposure_in(run: Int, scan: Int, calibrator_away: F64) -> Int {
  if run < 30 { return 0 }
  between_scans = if calibrator_away > 8.0 { 2 + 2 + 2 } else { 1 + 2 + 1 }
  var left = min(run, 480) - 5 - 8, exposure = 0
  while left > between_scans {
    this_scan = min(scan, left - between_scans)
    exposure += this_scan
    left -= this_scan + between_scans
  }

  exposure
}
