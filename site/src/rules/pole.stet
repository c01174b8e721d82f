// The openings by day or night of a target that never sets, with a calibrator that doesn't either.
// No hour is then the natural end of a day, and any cut may fall in the middle of a free time.
import ./calendar { Minute, Span, noon_to_noon }
import ./daily_search { Search }
import ./instrument { longest_session }
import ./margins { planning_limit }
import ./openings { Opening, are_windows_in, room_in }
import ./passes { passes }
import ./session { Rhythm }

// A day ends at about the target's lowest.
pub fn round_the_clock(search: Search, rhythm: Rhythm) -> List<Opening> {
  claim are_windows_in(result, search.period)

  from_lowest = passes(search.source, search.period, planning_limit)
  var found = search.daily_openings(with_ends_moved(from_lowest, search, rhythm), :any_time)

  // One such day can have the free times of two nights. Then days have to end at about noon, or it
  // would gain room by asking for darkness.
  from_noon = noon_to_noon(search.period)
  if room_in(found, rhythm) < room_in(search.daily_openings(from_noon, :sun_down), rhythm) {
    found = search.daily_openings(with_ends_moved(from_noon, search, rhythm), :any_time)
  }

  // Of equally long ones, those that take in the target's lowest are the worst.
  found.sorted_by(
    it => (-it.span.minutes(), not it.span.is_within(search.source.pass(it.peak, planning_limit)))
  )
}

// One way to end a day. `cut` goes from its end to the next day's start. `score` is the best for
// all the days so far, and `before` is the place of the way that then ends the day before.
data Way { cut: Span, score: Score = Score {}, before: Size = 0 }

// The exposure that some days' openings hold, how long those last, and how many ends were moved.
data Score { room: Int = 0, minutes: Int = 0, moves: Int = 0 }

fn Score.with_day(self, day: Span, is_moved: Bool, search: Search, rhythm: Rhythm) -> Score {
  length = min(search.longest_free_time(day, :any_time)?.minutes() else 0, longest_session)
  Score {
    room: @room + rhythm.exposure_in(length),
    minutes: @minutes + length,
    moves: @moves + if is_moved { 1 } else { 0 },
  }
}

// The greatest is the best, so no end is moved for nothing.
fn Score.rank(self) -> (Int, Int, Int) { (@room, @minutes, -@moves) }

// The same days, with their ends moved so that they have the most room in all. A free time that's
// given whole to one day is lost to the other, so the ends can't be chosen one at a time.
fn with_ends_moved(days: [Span], search: Search, rhythm: Rhythm) -> List<Span> {
  first = days.first() else return []
  free = search.free_times()
  var ways: List<List<Way>> = [[Way { cut: cut_at(first.from) }]]
  for at, day in days {
    cuts = if days.get(at + 1) is some(next) {
      cuts_between(day, next, free)
    } else {
      [cut_at(day.to)]
    }

    ways.push(cuts.map(cut => best_way_to(cut, cut != cuts[0], ways[at], search, rhythm)))
  }

  days_along(ways)
}

// `earlier` has the ways to end the day before.
fn best_way_to(cut: Span, is_moved: Bool, earlier: [Way], search: Search, rhythm: Rhythm) -> Way {
  options = List.filled_by(earlier.size, before => {
    day = Span { from: earlier[before].cut.to, to: cut.from }
    Way { cut, score: earlier[before].score.with_day(day, is_moved, search, rhythm), before }
  })

  options.max_by(way => way.score.rank()) else panic("every day can end")
}

// Walks back from the end of the last day, for which there's just one way.
fn days_along(ways: [List<Way>]) -> List<Span> {
  var days = List<Span>(), way = ways[ways.size - 1][0]
  for at in reverse 0..ways.size - 1 {
    earlier = ways[at][way.before]
    days.push(Span { from: earlier.cut.to, to: way.cut.from })
    way = earlier
  }

  days.reversed()
}

// The usual cut comes first. It may go to either end of a free time that it falls in, unless one
// side of that holds a whole session already.
fn cuts_between(day: Span, next: Span, free: [Span]) -> List<Span> {
  usual = Span { from: day.to, to: next.from }
  broken =
    usual.reached_by(free).filter(it => max(day.to - it.from, it.to - next.from) < longest_session)
  [usual] + broken.flat_map(it => [cut_at(it.from), cut_at(it.to)])
}

fn cut_at(minute: Minute) -> Span { Span { from: minute, to: minute } }
