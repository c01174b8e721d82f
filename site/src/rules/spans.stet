// Arithmetic on lists of spans.
import ./calendar { Span }

// The same times, in order, with those that overlap joined up.
pub fn merged(spans: [Span]) -> List<Span> {
  var joined = List<Span>()
  for span in spans.sorted_by(span => span.from) {
    if joined.last() is some(last) and span.from <= last.to {
      joined[joined.size - 1].to = max(last.to, span.to)
    } else {
      joined.push(span)
    }
  }

  joined
}

// The rest of the period. The spans have to be in order and apart, as `merged` leaves them.
pub fn gaps_between(spans: [Span], period: Span) -> List<Span> {
  claim every gap in result { gap.is_within(period) }

  var gaps = List<Span>(), from = period.from
  for span in period.reached_by(spans) {
    gaps.push(Span { from, to: span.from }.overlap(period))
    from = span.to
  }

  gaps.push(Span { from, to: period.to }.overlap(period))
  gaps.filter(gap => gap.minutes() > 0)
}

// The longest of the gaps that the spans leave in any of these parts.
pub fn longest_gap(spans: [Span], parts: [Span]) -> Span? {
  claim if result is some(longest) {
    any part in parts { longest.is_within(part) }
  }

  parts.flat_map(part => gaps_between(spans, part)).max_by(gap => gap.minutes())
}
