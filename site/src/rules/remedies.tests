import ./calendar { Season }
import ./plan { Plan }
import ./position { at }
import ./samples { Spot }

const centre = Target { name: "Sgr A*", position: at("17:45:40", "-29:00:28") }

fn labels(target: Target) -> List<Text> { find(target, 2027, []).map(remedy => remedy.label) }

test "only the changes that work are offered" {
  expect labels(Target { ..centre, receiver: :s_band }) == ["Use the L band"]

  // Winter has room for 33,368 minutes, and 2 µJy takes 30,625.
  expect labels(Target { ..centre, flux: 1.4, season: :winter })
    == ["Use the whole year", "Settle for 2 µJy"]
  expect labels(Target { ..centre, position: at("13:30", "+43"), darkness: :full, season: :spring })
    == ["Use the whole year", "Allow daylight"]
  expect labels(Target { ..centre, position: at("13:30", "+50") }).is_empty()
}

test "a remedy that's taken clears the flag" (spot: Spot, darkness: Darkness, season: Season) {
  first = Target { id: 1, name: "", position: spot.position(), flux: 6.0, darkness, season }
  second = Target { ..first, id: 2, receiver: each(Receiver.l_band, Receiver.s_band), flux: 3.0 }
  planned = Plan([first, second], 2027)
  if not planned.entries[1].is_flagged() { return }
  for remedy in find(second, 2027, planned.taken_before(2)) {
    expect not Plan([first, remedy.target], 2027).entries[1].is_flagged()
  }
}
