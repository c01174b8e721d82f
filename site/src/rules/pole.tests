import random
import ./budget { Budget }
import ./calendar { Season }
import ./calibrators { Calibrator }
import ./estimate { openings_for }
import ./outcomes { verdicts }
import ./plan { Plan }
import ./position
import ./samples { Hour, PolarDegree, Sixtieth, Spot, choice, naming, singles }
import ./session { rhythm_for }
import ./sky
import ./spans { gaps_between, merged }
import ./target { Darkness, Target }

// A target near the pole, and a calibrator of hers that's up to four hours from it.
data Polar {
  hour: Hour,
  degree: PolarDegree,
  its_degree: PolarDegree,
  hours_later: Lag,
  season: Season,
}

type Lag = Int where -4 <= it <= 4

fn Polar.target(self) -> Target {
  spot = Spot { hour: @hour, minute: 0, degree: @degree, arcminute: 0 }
  Target { position: spot.position(), season: @season }
}

fn Polar.calibrator(self) -> Calibrator {
  :named(it) = choice("J{(@hour + @hours_later).floor_mod(24).zero_pad(2)}00{@its_degree}00")
    else panic("it names one")
  it
}

type FreeHours = Int where 1 <= it <= 20

test "a free time that comes once a day counts whole, up to 8 hours, wherever in the day it falls" (
  season: Season,
  minute: Sixtieth,
  hours: FreeHours,
) {
  set_time_limit(120s)
  pole = Target { position: position.at("08:30", "-85"), season }
  period = pole.period(2027)
  day = each(1440.0, sky.minutes_to_turn(360.0))
  for hour in 0..24 {
    free = List.filled_by(88, i => {
      from = period.from + 60 * hour + minute + (F64(i) * day).round().to_int_clamped()
      Span { from, to: from + 60 * hours - 30 }
    })

    found = openings_for(pole, calibrators.nearest(pole.position), 2027, gaps_between(free, period))
    expect found.sum(it => it.span.minutes()) >= free.sum(span => min(span.minutes(), 480))

    // One of 16 hours or more may hold the whole sessions of two days, in place of its neighbor.
    for span in free.filter(it => it.minutes() < 960) {
      used = found.filter(it => it.span.is_within(span)).sum(it => it.span.minutes())
      expect used >= min(span.minutes(), 480)
    }
  }
}

// All of the period but a few scraps of time on some days in a row. They follow no pattern.
fn all_but_scraps(period: Span, edit rng: random.Rng) -> List<Span> {
  start = calendar.noon_before(period.from + rng.below(period.minutes()))
  (earliest, latest) = if rng.below(2) == 0 { (0, 1440) } else { (420, 1000) }
  scraps = List.filled_by(1 + rng.below(8), _ => {
    from = start + rng.below(4) * 1440 + earliest + rng.below(latest - earliest)
    Span { from, to: from + 20 + rng.below((latest - earliest) / 2) }
  })

  gaps_between(merged(scraps), period)
}

test "whatever time is left, to ask for less darkness never leaves less room" (
  polar: Polar,
  seed: u64,
) {
  set_time_limit(120s)
  (target, calibrator) = (polar.target(), polar.calibrator())
  var rng = random.new(seed)
  for _ in 0..20 {
    taken = all_but_scraps(target.period(2027), edit rng)
    rooms = [Darkness.full, Darkness.sun_down, Darkness.any_time].map(darkness => {
      found = openings_for(Target { ..target, darkness }, calibrator, 2027, taken)
      room_in(found, rhythm_for(target, calibrator))
    })

    expect rooms == rooms.sorted()
  }
}

test "whatever time is left, the openings are in it, apart, and about one a day" (
  polar: Polar,
  seed: u64,
) {
  set_time_limit(120s)
  var rng = random.new(seed)
  period = polar.target().period(2027)
  busy = List.filled_by(rng.below(600), _ => {
    from = period.from + rng.below(period.minutes())
    Span { from, to: from + 18 + rng.below(463) }
  })

  taken = each(busy, all_but_scraps(period, edit rng))
  spans = openings_for(polar.target(), polar.calibrator(), 2027, taken)
    .map(it => it.span)
    .sorted_by(it => it.from)
  for later, span in spans {
    expect taken.all(other => span.is_apart_from(other))
    for earlier in 0..later {
      expect spans[earlier].to <= span.from
      expect span.to - spans[earlier].from >= (later - earlier - 1) * 1436
    }
  }
}

test "a target that never sets is booked in the time that two others leave, by day or night" {
  season = each(Season.winter, Season.summer)
  var targets = singles("A, 04:30, -50, 2; B, 13:00, -45, 2; Pole, 08:30, -85, 2.2", season: season)
  targets[2].calibrator = choice(each("", "J1619-8418"))
  expect verdicts(targets)[2] == "J1619-8418"
  spent = Plan(targets, 2027).entries.map(entry => Budget.of(entry.sessions()))
  expect spent[..2].map(it => it.requested) == [634 * 60 + 25, 634 * 60 + 25]
  expect spent[2].exposure == 421 * 60 + 50
}

test "a target that never sets gets only one session a day" {
  expect Plan(singles("Pole, 08:30, -85, 1.8", season: :winter), 2027).entries[0].outcome
    == :flagged(:too_faint(554 * 60 + 38))
}

test "the page's calibrator can be used on either side of its dip, as a named one can" {
  blank = singles("P, 07:26:25, -73:53:58, 0.5", season: :winter)
    .map(it => Target { ..it, receiver: :uhf, darkness: :sun_down })
  targets = each(blank, naming("J0252-7104", blank))
  expect Plan(targets, 2027).entries[0].outcome == :flagged(:too_faint(434 * 60 + 27))
}
