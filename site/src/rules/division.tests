import ./calendar { Span }
import ./instrument { Receiver }
import ./position { at }
import ./samples
import ./session { Session }

const calibrator = Calibrator { name: "On the equator", position: at("100", "0") }

// A target that's this many degrees north of the calibrator, and needs up to this many minutes.
fn member(minutes: Int, degrees: Int, receiver: Receiver = :l_band) -> Target {
  samples.deepest_within(Target { position: at("100", "{degrees}"), receiver }, minutes)
    else panic("there's room for a minute")
}

// They're a day apart.
fn openings_of(lengths: [Int]) -> List<Opening> {
  List.filled_by(lengths.size, day => {
    Opening { span: Span { from: 1440 * day, to: 1440 * day + lengths[day] }, peak: 0 }
  })
}

// The portions in each of the openings, which are blank if it isn't used.
fn portions_text(found: [Opening], exposures: [Int]) -> Text {
  members = exposures.map(minutes => member(minutes, 1))
  division = divide(found, members, calibrator) else return "no room"
  expect division.is_sorted_by(it => it.opening.span.from)
  found
    .map(opening => division.filter(it => it.opening == opening).flat_map(it => it.portions))
    .map(portions => portions.map(it => "{it}").join("+"))
    .join(", ")
}

fn divided(lengths: [Int], exposures: [Int]) -> Text {
  portions_text(openings_of(lengths), exposures)
}

test "one session is used if it's enough, and otherwise the longest openings come first" {
  expect divided([40, 58, 50], [11, 11, 11]) == ", 11+11+11, "
  expect divided([40, 56, 50], [11, 11, 11]) == ", 11+11+9, 0+0+2"
  expect divided([30, 30], [11, 11, 11]) == "no room"
  expect divided([], [1, 1]) == "no room"
}

test "a target that's by itself is spread evenly" {
  expect divided([100, 100], [80]) == "40, 40" and divided([100], [80]) == "no room"
}

test "of equally long openings the best are used, and those are filled in order of time" {
  latest_first = openings_of([56, 56, 56]).reversed()
  expect portions_text(latest_first, [11, 11, 11]) == "0+0+2, 11+11+9, "
  expect portions_text(latest_first, [41]) == "20, 21, "
}

type Minutes = Int where 1 <= it <= 70
type Degrees = Int where -10 <= it <= 10
type Length = Int where 30 <= it <= 480

fn length_of(portions: [Size], members: [Target]) -> Int {
  Session(Span { from: 0, to: 9999 }, 0, portions, members, calibrator).span.minutes()
}

test "a session gets all that fits in its opening, and not a minute more" (
  first: (Minutes, Degrees),
  rest: List<(Minutes, Degrees)>,
  receiver: Receiver,
  length: Length,
) {
  members = ([first] + rest).map(((minutes, degrees)) => member(minutes, degrees, receiver))
  wanted: List<Size> = members.map(target => target.exposure())
  portions = portions_in(length, wanted, members, calibrator)
  expect length_of(portions, members) <= length

  short = List.filled_by(members.size, i => i).first_where(i => portions[i] < wanted[i]) else return
  expect portions[short + 1..].all(minutes => minutes == 0)
  for more in portions[short] + 1..=wanted[short] {
    var fuller = copy portions
    fuller[short] = more
    expect length_of(fuller, members) > length
  }
}
