import ./calendar { Season }
import ./plan { Plan }
import ./position { at }
import ./samples { Crowd, Scene, Spot, just_beyond }

const centre = Target { name: "Sgr A*", position: at("17:45:40", "-29:00:28") }

fn labels(target: Target) -> List<Text> { find(target, 2027, []).map(remedy => remedy.label) }

test "only the changes that work are offered" {
  expect labels(Target { ..centre, receiver: :s_band }) == ["Use the L band"]

  // Winter has room for 33,368 minutes, and 2 µJy takes 30,625.
  expect labels(Target { ..centre, flux: 1.4, season: :winter })
    == ["Use the whole year", "Settle for 2 µJy"]
  expect labels(Target { ..centre, position: at("13:30", "+43"), darkness: :full, season: :spring })
    == ["Use the whole year", "Allow daylight"]
  expect labels(Target { ..centre, position: at("13:30", "+50") }).is_empty()
}

test "a remedy that's taken clears the flag" (spot: Spot, darkness: Darkness, season: Season) {
  first = Target { id: 1, name: "", position: spot.position(), flux: 6.0, darkness, season }
  second = Target { ..first, id: 2, receiver: each(Receiver.l_band, Receiver.s_band), flux: 3.0 }
  planned = Plan([first, second], 2027)
  if not planned.entries[1].is_flagged() { return }
  for remedy in find(second, 2027, planned.taken_before(2)) {
    expect not Plan([first, remedy.target], 2027).entries[1].is_flagged()
  }
}

fn is_booked(scene: Scene, target: Target) -> Bool { scene.outcome(target) is :booked(_) }

// The changes that ought to be offered, which are found by really booking each of them.
fn changes_that_book(scene: Scene, target: Target) -> List<Target> {
  var found = List<Target>()
  for kind in [
    [Target { ..target, season: none }][..],
    [Darkness.sun_down, Darkness.any_time]
      .filter(darkness => Int(darkness) < Int(target.darkness))
      .map(darkness => Target { ..target, darkness }),
    [Receiver.l_band, Receiver.uhf]
      .filter(_ => target.receiver != :hydrogen)
      .map(receiver => Target { ..target, receiver }),
  ] {
    if kind.first_where(it => it != target and is_booked(scene, it)) is some(it) { found.push(it) }
  }

  found
}

test "the changes that are offered are just those that get the target booked" (crowd: Crowd) {
  set_time_limit(120s)
  scene = crowd.scene()
  target = just_beyond(scene.target, most_room(scene.target, scene.year, scene.taken))
  planned = Plan(scene.ahead + [target], scene.year)
  offered = find(target, scene.year, planned.taken_before(target.id)).map(remedy => remedy.target)
  expect offered.filter(it => it.flux == target.flux) == changes_that_book(scene, target)

  // It's asked to settle for the faintest notch that can be booked, if there is one.
  settled = offered.first_where(it => it.flux != target.flux)
  if settled is some(it) {
    expect it == Target { ..target, flux: it.flux } and is_booked(scene, it)
  }

  if exposure.notches.last_where(notch => settled is not some(it) or notch < it.flux)
      is some(flux) {
    expect not is_booked(scene, Target { ..target, flux })
  }
}
