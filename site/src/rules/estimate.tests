import ./almanac
import ./position
import ./samples { sgr_a }

fn with_nearest(target: Target) -> List<Opening> {
  openings_for(target, calibrators.nearest(target.position), 2027, [])
}

test "the best opening is eight hours round a peak at midnight" {
  best = with_nearest(sgr_a)[0]
  expect best.span == Span { from: best.peak - 240, to: best.peak + 240 }
  expect (best.peak - calendar.noon_before(best.peak) - 720).abs() <= 2
  expect calendar.month_text(best.peak) == "Jun"
}

test "the weeks when the Sun is close are left out" {
  found = with_nearest(sgr_a)
  expect 340 <= found.size <= 352
  for opening in found {
    for end in [opening.span.from, opening.span.to] {
      expect almanac.angle_to_sun(sgr_a.position, F64(end)) > 10.0
    }
  }
}

test "a season keeps every opening inside it" {
  found = with_nearest(Target { ..sgr_a, season: :spring })
  expect found.size >= 91
  expect found.all(opening => opening.span.is_within(calendar.Season.spring.of_year(2027)))
}

test "a source that's never up has no openings" {
  expect with_nearest(Target { position: position.at("00:42", "+48") }).is_empty()
}

test "a source that never sets gets whole nights, even those in which it's lowest" {
  polar = Target { position: position.at("23:58", "-84"), darkness: :sun_down, season: :autumn }

  expect with_nearest(polar).count(opening => opening.span.minutes() == 480) == 91
}
