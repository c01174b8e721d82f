import ./almanac
import ./position

const galactic_centre = Target { name: "Sgr A*", position: position.at("17:45:40", "-29:00:28") }

fn openings_for(target: Target) -> List<Opening> {
  find(target, calibrators.nearest(target.position), 2027, [])
}

test "the best opening is eight hours round a peak at midnight" {
  best = openings_for(galactic_centre)[0]
  expect best.span == Span { from: best.peak - 240, to: best.peak + 240 }
  expect minutes_from_midnight(best.peak) <= 2
  expect calendar.month_text(best.peak) == "Jun"
}

test "the weeks when the Sun is close are left out" {
  found = openings_for(galactic_centre)
  expect 340 <= found.size <= 352
  for opening in found {
    for end in [opening.span.from, opening.span.to] {
      expect almanac.angle_to_sun(galactic_centre.position, F64(end)) > 10.0
    }
  }
}

test "a season keeps every opening inside it" {
  found = openings_for(Target { ..galactic_centre, season: :spring })
  expect found.size >= 91
  expect found.all(opening => opening.span.is_within(calendar.Season.spring.of_year(2027)))
}

test "a source that's never up has no openings" {
  expect openings_for(Target { name: "M31", position: position.at("00:42", "+48") }).is_empty()
}

test "the longest gap between other sessions is found, in whatever order they come" {
  day = Span { from: 0, to: 100 }
  taken = [Span { from: 55, to: 60 }, Span { from: -10, to: 5 }, Span { from: 45, to: 50 }]
  expect free_part(day, taken + [Span { from: 90, to: 200 }]) == Span { from: 5, to: 45 }
  expect free_part(day, [Span { from: -1, to: 101 }]) is none
  expect free_part(day, []) == day
}

test "a source that never sets gets whole nights, even those in which it's lowest" {
  polar = Target {
    name: "",
    position: position.at("23:58", "-84"),
    darkness: :sun_down,
    season: :autumn,
  }

  expect openings_for(polar).count(opening => opening.span.minutes() == 480) == 91
}

test "spans that overlap or touch are joined" {
  spans = [(20, 30), (0, 10), (2, 4), (10, 12), (25, 31)].map(((from, to)) => Span { from, to })
  expect merged(spans) == [Span { from: 0, to: 12 }, Span { from: 20, to: 31 }]
}
