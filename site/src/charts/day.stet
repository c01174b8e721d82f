// A chart of elevation against time, over the 24 hours around a target's peak.
import ../rules/calendar { Minute, Span }
import ../rules/sky { Direction }
import ./points { Point }

pub const height = 226.0
pub const left = 36.0

pub data Day { middle: Minute, width: F64 }

// The middle moves off the peak if that's what it takes to show all of the span.
pub fn Day.showing(source: Direction, span: Span, width: F64) -> Day {
  Day { middle: source.transit(span.middle()).clamp(span.to - 660, span.from + 660), width }
}

pub fn Day.right(self) -> F64 { @width - 8.0 }
pub fn Day.span(self) -> Span { Span { from: @middle - 720, to: @middle + 720 } }

pub fn Day.x(self, minute: Minute) -> F64 {
  (left + (@right() - left) * F64(minute - @span().from) / 1440.0).round_to(1)
}

pub fn y(elevation: F64) -> F64 { 204.0 - 2.0 * elevation }

// The parts of a source's path that are above the horizon.
pub fn Day.path(self, source: Direction, during: Span) -> List<List<Point>> {
  var lines = List<List<Point>>(), was_up = false
  for minute in samples(during.overlap(@span())) {
    elevation = source.elevation(minute)
    is_up = elevation >= 0.0
    if is_up and not was_up { lines.push([]) }
    if is_up {
      lines[lines.size - 1].push(Point { x: @x(minute), y: y(elevation) })
    }

    was_up = is_up
  }

  lines
}

fn samples(span: Span) -> List<Minute> {
  List.filled_by(span.minutes().ceil_div(4), i => span.from + 4 * i) + [span.to]
}

// The times on the chart at which the Sun is below this elevation.
pub fn Day.nights(self, sun_below: F64) -> List<Span> {
  noon = calendar.noon_before(@span().from)
  [noon, noon + 1440]
    .map(start => sky.night_after(start, sun_below).overlap(@span()))
    .filter(night => night.minutes() > 0)
}

// Every third hour on the clock.
pub fn Day.ticks(self) -> List<Minute> {
  first = @span().from.ceil_div(180) * 180
  List.filled_by(8, i => first + 180 * i)
}
