// Where nothing sets, no hour is the natural end of a day, and any cut may fall in the middle of a
// free time. This moves such cuts aside.
import ./calendar { Minute, Span }
import ./instrument { longest_session }
import ./session { Rhythm }

// One way to end a day. `cut` goes from its end to the next day's start. The three totals are the
// best for all the days so far, and `before` is the place of the way that then ends the day before.
data Way { cut: Span, room: Int = 0, minutes: Int = 0, moves: Int = 0, before: Size = 0 }

// The same days, with their ends moved so that they have the most room in all. A free time that's
// given whole to one day is lost to the other, so the ends can't be chosen one at a time. None is
// moved for nothing. `opening_in` gives the length of a day's opening.
pub fn moved(
  days: [Span],
  free: [Span],
  rhythm: Rhythm,
  opening_in: fn(Span) -> Int,
) -> List<Span> {
  first = days.first() else return []
  var ways: List<List<Way>> = [[Way { cut: cut_at(first.from) }]]
  for at, day in days {
    cuts = if days.get(at + 1) is some(next) {
      cuts_between(day, next, free)
    } else {
      [cut_at(day.to)]
    }

    ways.push(cuts.map(cut => {
      options = List.filled_by(ways[at].size, before => {
        earlier = ways[at][before]
        length = opening_in(Span { from: earlier.cut.to, to: cut.from })
        Way {
          cut,
          room: earlier.room + rhythm.exposure_in(length),
          minutes: earlier.minutes + length,
          moves: earlier.moves + if cut == cuts[0] { 0 } else { 1 },
          before,
        }
      })

      options.max_by(way => (way.room, way.minutes, -way.moves)) else panic("every day can end")
    }))
  }

  var found = List<Span>(), way = ways[days.size][0]
  for at in reverse 0..days.size {
    earlier = ways[at][way.before]
    found.push(Span { from: earlier.cut.to, to: way.cut.from })
    way = earlier
  }

  found.reversed()
}

// The usual cut comes first. It may go to either end of a free time that it falls in, unless one
// side of that holds a whole session already.
fn cuts_between(day: Span, next: Span, free: [Span]) -> List<Span> {
  usual = Span { from: day.to, to: next.from }
  broken =
    usual.reached_by(free).filter(it => max(day.to - it.from, it.to - next.from) < longest_session)
  [usual] + broken.flat_map(it => [cut_at(it.from), cut_at(it.to)])
}

fn cut_at(minute: Minute) -> Span { Span { from: minute, to: minute } }
