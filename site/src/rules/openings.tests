import random
import ./almanac
import ./calendar { Season }
import ./position
import ./samples { Hour, PolarDegree, Sixtieth, Spot, choice }

const galactic_centre = Target { name: "Sgr A*", position: position.at("17:45:40", "-29:00:28") }

fn openings_for(target: Target) -> List<Opening> {
  find(target, calibrators.nearest(target.position), 2027, [])
}

test "the best opening is eight hours round a peak at midnight" {
  best = openings_for(galactic_centre)[0]
  expect best.span == Span { from: best.peak - 240, to: best.peak + 240 }
  expect minutes_from_midnight(best.peak) <= 2
  expect calendar.month_text(best.peak) == "Jun"
}

test "the weeks when the Sun is close are left out" {
  found = openings_for(galactic_centre)
  expect 340 <= found.size <= 352
  for opening in found {
    for end in [opening.span.from, opening.span.to] {
      expect almanac.angle_to_sun(galactic_centre.position, F64(end)) > 10.0
    }
  }
}

test "a season keeps every opening inside it" {
  found = openings_for(Target { ..galactic_centre, season: :spring })
  expect found.size >= 91
  expect found.all(opening => opening.span.is_within(calendar.Season.spring.of_year(2027)))
}

test "a source that's never up has no openings" {
  expect openings_for(Target { name: "M31", position: position.at("00:42", "+48") }).is_empty()
}

test "a source that never sets gets whole nights, even those in which it's lowest" {
  polar = Target {
    name: "",
    position: position.at("23:58", "-84"),
    darkness: :sun_down,
    season: :autumn,
  }

  expect openings_for(polar).count(opening => opening.span.minutes() == 480) == 91
}

// A target near the pole, and a calibrator of hers that's up to four hours from it.
data Polar {
  hour: Hour,
  degree: PolarDegree,
  its_degree: PolarDegree,
  hours_later: Lag,
  season: Season,
}

type Lag = Int where -4 <= it <= 4

fn Polar.target(self) -> Target {
  spot = Spot { hour: @hour, minute: 0, degree: @degree, arcminute: 0 }
  Target { name: "", position: spot.position(), season: @season }
}

fn Polar.calibrator(self) -> Calibrator {
  :named(it) = choice("J{(@hour + @hours_later).floor_mod(24).zero_pad(2)}00{@its_degree}00")
    else panic("it names one")
  it
}

type FreeHours = Int where 1 <= it <= 20

test "a free time that comes once a day counts whole, up to 8 hours, wherever in the day it falls" (
  season: Season,
  minute: Sixtieth,
  hours: FreeHours,
) {
  set_time_limit(120s)
  pole = Target { name: "", position: position.at("08:30", "-85"), season }
  period = pole.period(2027)
  day = each(1440.0, sky.minutes_to_turn(360.0))
  for hour in 0..24 {
    free = List.filled_by(88, i => {
      from = period.from + 60 * hour + minute + (F64(i) * day).round().to_int_clamped()
      Span { from, to: from + 60 * hours - 30 }
    })

    found = find(pole, calibrators.nearest(pole.position), 2027, gaps_between(free, period))
    expect found.sum(it => it.span.minutes()) >= free.sum(span => min(span.minutes(), 480))

    // One of 16 hours or more may hold the whole sessions of two days, in place of its neighbor.
    for span in free.filter(it => it.minutes() < 960) {
      used = found.filter(it => it.span.is_within(span)).sum(it => it.span.minutes())
      expect used >= min(span.minutes(), 480)
    }
  }
}

// All of the period but a few scraps of time on some days in a row. They follow no pattern.
fn all_but_scraps(period: Span, edit rng: random.Rng) -> List<Span> {
  start = calendar.noon_before(period.from + rng.below(period.minutes()))
  (earliest, latest) = if rng.below(2) == 0 { (0, 1440) } else { (420, 1000) }
  scraps = List.filled_by(1 + rng.below(8), _ => {
    from = start + rng.below(4) * 1440 + earliest + rng.below(latest - earliest)
    Span { from, to: from + 20 + rng.below((latest - earliest) / 2) }
  })

  gaps_between(merged(scraps), period)
}

test "whatever time is left, to ask for less darkness never leaves less room" (
  polar: Polar,
  seed: u64,
) {
  set_time_limit(120s)
  (target, calibrator) = (polar.target(), polar.calibrator())
  var rng = random.new(seed)
  for _ in 0..20 {
    taken = all_but_scraps(target.period(2027), edit rng)
    rooms = [Darkness.full, Darkness.sun_down, Darkness.any_time].map(darkness => {
      found = find(Target { ..target, darkness }, calibrator, 2027, taken)
      room_in(found, rhythm_for(target, calibrator))
    })

    expect rooms == rooms.sorted()
  }
}

test "whatever time is left, the openings are in it, apart, and about one a day" (
  polar: Polar,
  seed: u64,
) {
  set_time_limit(120s)
  var rng = random.new(seed)
  period = polar.target().period(2027)
  busy = List.filled_by(rng.below(600), _ => {
    from = period.from + rng.below(period.minutes())
    Span { from, to: from + 18 + rng.below(463) }
  })

  taken = each(busy, all_but_scraps(period, edit rng))
  spans = find(polar.target(), polar.calibrator(), 2027, taken)
    .map(it => it.span)
    .sorted_by(it => it.from)
  for later, span in spans {
    expect taken.all(other => span.is_apart_from(other))
    for earlier in 0..later {
      expect spans[earlier].to <= span.from
      expect span.to - spans[earlier].from >= (later - earlier - 1) * 1436
    }
  }
}
