// A source's passes across the sky, one for each turn of the Earth.
import ./calendar { Minute, Span }
import ./sky { Direction }

const sidereal_day = 1436

// The peaks of all the passes that might reach into the period.
pub fn peaks(source: Direction, period: Span) -> List<Minute> {
  var found = List<Minute>(), peak = source.transit(period.from)
  while peak < period.to + sidereal_day / 2 {
    found.push(peak)
    peak = source.transit(peak + sidereal_day)
  }

  found
}

// When the source is above the limit in each of those passes, in order of time.
pub fn passes(source: Direction, period: Span, limit: F64) -> List<Span> {
  peaks(source, period).map(peak => source.pass(peak, limit))
}

pub fn sets(source: Direction, limit: F64) -> Bool { source.half_arc(limit) < 180.0 }
