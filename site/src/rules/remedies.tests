import ./calendar { Season }
import ./plan { Plan }
import ./position { at }
import ./samples {
  Companion, Crowd, Naming, Scene, Spot, centaurus_a, choice, group_of, just_beyond, naming,
  plan_of, proposal_of, sgr_a,
}

fn labels(target: Target) -> List<Text> { find(target, 2027, []).map(remedy => remedy.label) }

test "only the changes that work are offered" {
  expect labels(Target { ..sgr_a, receiver: :s_band }) == ["Use the L band"]

  // Winter has room for 33,368 minutes, and 2 µJy takes 30,625.
  expect labels(Target { ..sgr_a, flux: 1.4, season: :winter })
    == ["Use the whole year", "Settle for 2 µJy"]
  expect labels(Target { ..sgr_a, position: at("13:30", "+43"), darkness: :full, season: :spring })
    == ["Use the whole year", "Allow daylight"]
  expect labels(Target { ..sgr_a, position: at("13:30", "+50") }).is_empty()
}

test "the page offers to choose just where it has a calibrator that clears the flag" {
  centaurus = Target { ..centaurus_a, receiver: :s_band }
  expect labels(Target { ..centaurus, calibrator: choice("J1427-4206") })
    == ["Let the page choose", "Use the L band"]
  expect labels(Target { ..centaurus, calibrator: choice("J1325-4301") }) == ["Let the page choose"]

  fornax = Target { position: at("03:22:41.7", "-37:12:30") }
  expect labels(Target { ..fornax, calibrator: choice("J0322-3712") }).is_empty()

  // The first of these is too low, and the second is up too briefly for so faint a signal.
  northern = Target { position: at("13:30", "+35"), flux: 2.0 }
  expect labels(Target { ..northern, calibrator: choice("J1330+4800") }) == ["Let the page choose"]
  expect labels(Target { ..northern, calibrator: choice("J1330+4330") })[0] == "Let the page choose"
}

test "a remedy that's taken clears the flag" (spot: Spot, darkness: Darkness, season: Season) {
  first = Target { id: 1, position: spot.position(), flux: 6.0, darkness, season }
  second = Target { ..first, id: 2, receiver: each(Receiver.l_band, Receiver.s_band), flux: 3.0 }
  planned = Plan([first, second], 2027)
  if not planned.entries[1].is_flagged() { return }
  for remedy in find(second, 2027, planned.taken_before(2)) {
    expect not Plan([first, remedy.target], 2027).entries[1].is_flagged()
  }
}

fn is_booked(scene: Scene, target: Target) -> Bool { scene.outcome(target) is :booked }

// The changes that ought to be offered, which are found by really booking each of them.
fn changes_that_book(scene: Scene, target: Target) -> List<Target> {
  var found = List<Target>()
  for kind in [
    [Target { ..target, calibrator: :blank }][..],
    [Target { ..target, season: none }][..],
    [Darkness.sun_down, Darkness.any_time]
      .filter(darkness => Int(darkness) < Int(target.darkness))
      .map(darkness => Target { ..target, darkness }),
    [Receiver.l_band, Receiver.uhf]
      .filter(_ => target.receiver != :hydrogen)
      .map(receiver => Target { ..target, receiver }),
  ] {
    if kind.first_where(it => it != target and is_booked(scene, it)) is some(it) { found.push(it) }
  }

  found
}

test "the changes that are offered are just those that get the target booked" (
  crowd: Crowd,
  named: Naming,
) {
  set_time_limit(120s)
  scene = crowd.scene()
  wanted = each(scene.target, named.on(scene.target))
  target = just_beyond(wanted, most_room(wanted, scene.year, scene.taken))
  planned = Plan(scene.ahead + [target], scene.year)
  offered = find(target, scene.year, planned.taken_before(target.id)).map(remedy => remedy.target)
  expect offered.filter(it => it.flux == target.flux) == changes_that_book(scene, target)

  // It's asked to settle for the faintest notch that can be booked, if there is one.
  settled = offered.first_where(it => it.flux != target.flux)
  if settled is some(it) {
    expect it == Target { ..target, flux: it.flux } and is_booked(scene, it)
  }

  if exposure.notches.last_where(notch => settled is not some(it) or notch < it.flux)
      is some(flux) {
    expect not is_booked(scene, Target { ..target, flux })
  }
}

fn buttons(targets: [Target], place: Int) -> List<Text> {
  planned = Plan(targets, 2027)
  expect planned.entries[place].is_flagged()
  for_flag(planned.entries[place], planned).map(remedy => remedy.label)
}

test "a member is only offered a way out of its group if there's room for it outside" {
  mixed = group_of("W, 202.5, 47.2, 110; A, 200, -42, 110; D, 62, -62, 110")
  expect buttons(mixed, 0).is_empty() and buttons(mixed, 2) == ["Take it out of the group"]

  // E and its rounds leave under 2,743 minutes of winter's 33,368, and 7 µJy takes 2,500.
  deep = group_of("E, 266.4, -29, 2; F, 267.4, -29, 2; G, 266.4, -30, 110", season: :winter)
  expect buttons(deep, 1) == ["Use the whole year", "Settle for 7 µJy"]
}

test "a member that leaves would have to wait for the targets between" {
  [first, last] = group_of("A, 100, -30, 110; E, 266.4, -29, 2", season: :winter) else panic("two")
  rival = Target { ..last, id: 9, group: "" }
  expect buttons([first, last, rival], 1) == ["Take it out of the group"]
  expect buttons([first, rival, last], 2).is_empty()
}

test "a change for the whole group isn't offered if it would put out a member that's ahead" {
  // Only the UHF band reaches from one calibrator to both, and it needs over twice the exposure.
  expect buttons(group_of("E, 266.4, -29, 20; F, 300, -38, 110", season: :winter), 1)
    == ["Take it out of the group", "Use the UHF band"]
  expect buttons(group_of("E, 266.4, -29, 2.5; F, 300, -38, 110", season: :winter), 1)
    == ["Take it out of the group"]
}

test "a member keeps the named calibrator if it leaves, so that only helps if it's in reach" {
  members = naming("J1427-4206", group_of("A, 200, -42, 110; D, 195, -42, 110"))
  expect buttons(members, 1) == ["Let the page choose", "Use the UHF band"]
  expect buttons(members.reversed(), 0) == ["Let the page choose", "Use the UHF band"]

  // The page has a calibrator for this one alone, but none for them both.
  expect buttons(naming("J1427-4206", group_of("A, 200, -42; D, 62, -62")), 1).is_empty()
}

test "the page doesn't offer to choose if a member that's ahead needs the named calibrator" {
  members = naming("J0334-4008", group_of("Fornax A, 03:22:41.7, -37:12:30; D, 75, -44"))
  expect buttons(members[1..], 0) == ["Let the page choose", "Use the UHF band"]
  expect buttons(members, 1) == ["Use the UHF band"]
}

test "every button on a member's flag clears it, and leaving is offered just where it works" (
  crowd: Crowd,
  second: Companion,
  third: Companion,
  quarters: samples.Quarters,
  named: Naming,
) {
  set_time_limit(5m)
  var scene = crowd.scene()
  if each(false, true) { scene.target = named.on(scene.target) }
  room = most_room(scene.target, scene.year, scene.taken)

  // The members are deep enough to get in each other's way.
  members =
    scene.group([second, third]).map(it => samples.deepest_within(it, room * quarters / 4) else it)
  proposal = proposal_of(scene.ahead + members, year: scene.year)
  planned = plan_of(proposal)
  place = planned.entries.find_last_where(entry => entry.is_flagged()) else return
  entry = planned.entries[place]
  offered = for_flag(entry, planned).map(remedy => remedy.target)
  outside = Target { ..entry.target, group: "" }
  for changed in offered + [outside] {
    var next = copy proposal
    next.change_target(changed.id, it => it = copy changed)
    after = plan_of(next).entries
    expect after[place].is_flagged() != offered.has(changed)
    if changed == outside { continue }
    for i in 0..place {
      expect planned.entries[i].is_flagged() or not after[i].is_flagged()
    }
  }
}
