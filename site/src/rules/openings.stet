// A time in which a session could be put, and how much exposure such times hold.
import ./calendar { Minute, Span }
import ./instrument
import ./session { Rhythm }

// `peak` is when the target is highest, which needn't be within the span.
pub data Opening { span: Span, peak: Minute }

pub spec fn are_windows_in(found: [Opening], period: Span) -> Bool {
  every opening in found {
    instrument.shortest_window <= opening.span.minutes() <= instrument.longest_session
      and opening.span.is_within(period)
  }
}

// Whether none is empty, and no two overlap.
pub spec fn are_apart(found: [Opening]) -> Bool {
  every later, opening in found {
    opening.span.from < opening.span.to
      and every earlier in 0..later { found[earlier].span.is_apart_from(opening.span) }
  }
}

// How much exposure of one target these openings have room for.
pub fn room_in(found: [Opening], rhythm: Rhythm) -> Int {
  claim result == exact_room_in(found, rhythm)

  found.sum(opening => rhythm.exposure_in(opening.span.minutes()))
}

pub spec fn exact_room_in(found: [Opening], rhythm: Rhythm) -> Int {
  found.sum(opening => rhythm.exact_exposure_in(opening.span.to - opening.span.from))
}
