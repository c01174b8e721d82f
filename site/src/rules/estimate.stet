// Estimates when a target could be observed, from the times of rising, setting, dusk and dawn.
// These are only suggestions. booking.stet goes over each one that it uses, minute by minute.
import ./calendar { Span, Year, noon_to_noon }
import ./calibrators { Calibrator }
import ./daily_search { Search }
import ./margins { calibrator_limit, planning_limit }
import ./openings { Opening, are_windows_in }
import ./passes { passes, sets }
import ./pole
import ./session { rhythm_for }
import ./target { Target }

// About one opening a day at most, with the best first. What counts as a day depends on what sets.
pub fn openings_for(
  target: Target,
  calibrator: Calibrator,
  year: Year,
  taken: [Span],
) -> List<Opening> {
  claim are_windows_in(result, target.period(year))

  search = Search(target, calibrator, year, taken)
  days = if sets(search.source, planning_limit) {
    passes(search.source, search.period, planning_limit)
  } else if sets(search.reference, calibrator_limit) {
    passes(search.reference, search.period, calibrator_limit)
  } else if target.darkness != :any_time {
    noon_to_noon(search.period)  // Noon is where a cut loses no darkness.
  } else {
    return pole.round_the_clock(search, rhythm_for(target, calibrator))
  }

  search.daily_openings(days, target.darkness)
}
