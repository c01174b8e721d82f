import ./almanac
import ./calendar { Season }
import ./openings { room_in }
import ./samples { Companion, Crowd, Naming, Wish, group_of }
import ./session { rhythm_for }
import ./survey

fn all_of(members: [Target], year: Year) -> Party {
  party_of(members, year) else panic("there are members")
}

// The size of the openings is measured by how much of the first member's exposure they'd hold.
fn expect_surveyed_room(members: [Target], year: Year, taken: [Span]) {
  party = all_of(members, year)
  rooms = party.shared.map(it => room_in(party.openings(it, taken), rhythm_for(members[0], it)))
  (least, most) = survey.room_between(members[0], year, taken, others: members[1..])
  expect least <= (rooms.max() else 0) <= most
}

test "a group's openings are what a look at every minute finds, less the margins" (
  crowd: Crowd,
  season: Season,
  second: Companion,
  third: Companion,
) {
  set_time_limit(5m)
  scene = Crowd { ..crowd, wish: Wish { ..crowd.wish, season } }.scene()
  expect_surveyed_room(scene.group([second, third]), scene.year, scene.taken)
}

test "with a named calibrator, a group's openings are what a look at every minute finds" (
  crowd: Crowd,
  season: Season,
  naming: Naming,
  second: Companion,
) {
  set_time_limit(5m)
  var scene = Crowd { ..crowd, wish: Wish { ..crowd.wish, season } }.scene()
  scene.target = naming.on(scene.target)
  expect_surveyed_room(scene.group([second]), scene.year, scene.taken)
}

test "members on opposite sides of the pole can use either time when they're both up" {
  season = each(Season.autumn, Season.winter, Season.spring, Season.summer)
  members = group_of("A, 10:00, -73; B, 22:00, -73", season: season)
    .map(it => Target { ..it, receiver: :uhf, darkness: :full })
  expect not all_of(members, 2027).shared.is_empty()
  expect_surveyed_room(members, 2027, [])
}

test "by the almanac, the calibrators that serve a group come by their farthest member" (
  wish: Wish,
  second: Companion,
  third: Companion,
) {
  first = wish.target()
  members = [first, second.of(first), third.of(first)]
  farthest = calibrators.all.filter_map(it => {
    distances = members.map(member => almanac.distance(it.position, member.position))
    if distances.any(away => away <= 0.3 or away > F64(first.receiver.reach)) { return none }
    some((max(max(distances[0], distances[1]), distances[2]), it.name))
  })

  expect all_of(members, 2027).best_calibrators().map(it => it.name)
    == farthest.sorted_by(it => it.0.ordered_bits()).map(it => it.1)
}
