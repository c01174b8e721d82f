import ./almanac
import ./plan
import ./position
import ./samples { Crowd, Naming, PolarDegree, Scene, Spot, Wish, deepest_within, just_beyond }
import ./survey

test "a target is booked up to the room that a flag states, and flagged beyond it" (crowd: Crowd) {
  set_time_limit(120s)
  scene = crowd.scene()
  room = most_room(scene.target, scene.year, scene.taken)
  if deepest_within(scene.target, room) is some(deepest) {
    expect room - deepest.exposure() <= room / 80  // A tenth of a microjansky can be 1.1% of it.
    expect scene.outcome(deepest) is :booked
  }

  deeper = just_beyond(scene.target, room)
  :flagged(problem) = scene.outcome(deeper) else panic("it needs more than the room")
  if problem is :crowded_out(stated) {
    // It's told that the others are to blame, so it has to fit without them.
    expect stated == room and not plan.Plan([deeper], scene.year).entries[0].is_flagged()
  } else {
    expect plan.Plan([deeper], scene.year).entries[0].outcome == :flagged(problem)
  }
}

test "the room is what a look at every minute finds, less the margins" (crowd: Crowd) {
  set_time_limit(5m)
  scene = crowd.scene()
  (least, most) = survey.room_between(scene.target, scene.year, scene.taken)
  expect least <= most_room(scene.target, scene.year, scene.taken) <= most
}

test "near the pole, the room is what a look at every minute finds, at whatever hour the time is free" (
  crowd: Crowd,
  degree: PolarDegree,
  season: calendar.Season,
) {
  set_time_limit(5m)
  Scene { year, taken, target, .. } = Crowd { ..crowd, wish: Wish { ..crowd.wish, season } }.scene()

  // The others are up when this one is lowest, or else when it's highest.
  hour = (crowd.wish.spot.hour + each(12, 0)) % 24
  polar = Target { ..target, position: Spot { ..crowd.wish.spot, hour, degree }.position() }
  (least, most) = survey.room_between(polar, year, taken)
  expect least <= most_room(polar, year, taken) <= most
}

test "in a year that thirty targets fill, each that's left out could have the room that it's told" {
  set_time_limit(120s)
  wanted = List.filled_by(30, i => Target {
    id: i,
    position: Spot { hour: i * 7 % 24, minute: 0, degree: -80 + i * 3, arcminute: 0 }.position(),
    receiver: :uhf,
    flux: 4.0,
    darkness: target.Darkness.all[i % 3],
  })

  planned = plan.Plan(wanted, 2027)
  expect planned.sessions.sum(it => it.span.minutes()) > 366 * 1440 * 2 / 3
  expect planned.entries.count(entry => entry.is_flagged()) >= 5
  for i, entry in planned.entries {
    :flagged(problem) = entry.outcome else continue
    :crowded_out(room) = problem else panic("each would fit by itself")
    taken = planned.taken_before(i)
    (least, most) = survey.room_between(entry.target, 2027, taken)
    expect least <= room <= most and room < entry.target.exposure()
    deepest = deepest_within(entry.target, room) else continue
    expect plan.Plan(wanted[..i] + [deepest], 2027).entries[i].outcome is :booked
  }
}

type NorthernDegree = Int where 25 <= it <= 45

test "a flagged northern target is told a reason that the almanac bears out" (
  wish: Wish,
  degree: NorthernDegree,
  year: Year,
) {
  set_time_limit(120s)
  target = Wish { ..wish, spot: Spot { ..wish.spot, degree } }.target()
  :flagged(problem) = plan.Plan([target], year).entries[0].outcome else return
  peak = sky.in_year(target.position, year).transit(calendar.month_start(year, 11))
  heights = almanac.elevations(target.position, peak - 700, peak + 700)
  distances = calibrators.all.map(it => almanac.distance(it.position, target.position))
  match problem {
    :too_low => expect heights.all(it => it < 15.02)
    :too_brief => expect heights.any(it => it > 14.98) and heights.count(it => it > 15.12) < 33
    :no_calibrator => expect distances.all(away => away <= 0.3 or away > F64(target.receiver.reach))
    :never_dark =>
      expect target.darkness != :any_time and survey.room_between(target, year, []).0 == 0
    :too_faint(room) => expect 0 < room < target.exposure()
    :crowded_out(_) => panic("there's no other target")
    :calibrator_too_far | :calibrator_too_near | :calibrator_too_low => panic("it names none")
    :no_shared_calibrator | :no_shared_time => panic("it has no group")
  }
}

test "a northern target gets the calibrator that it names, or a reason that the almanac bears out" (
  wish: Wish,
  degree: NorthernDegree,
  naming: Naming,
  year: Year,
) {
  set_time_limit(120s)
  target = naming.on(Wish { ..wish, spot: Spot { ..wish.spot, degree } }.target())
  :named(named) = target.calibrator else panic("it names one")
  apart = almanac.distance(named.position, target.position)
  by_day_too = Target { ..target, darkness: :any_time }
  planned = plan.Plan([target], year)
  match planned.entries[0].outcome {
    :booked => {
      expect planned.bookings()[0].calibrator == named
      for session in planned.sessions {
        for end in [session.span.from, session.span.to] {
          expect almanac.elevation(named.position, F64(end)) > 15.3
          expect almanac.angle_to_sun(named.position, F64(end)) > 10.3
        }
      }
    }
    :flagged(:calibrator_too_far) => expect apart > F64(target.receiver.reach)
    :flagged(:calibrator_too_near) => expect apart <= 0.3
    :flagged(:calibrator_too_low) => expect survey.room_between(by_day_too, year, []).0 == 0
    :flagged(:never_dark) => {
      expect survey.room_between(target, year, []).0 == 0
      expect target.darkness != :any_time and survey.room_between(by_day_too, year, []).1 > 0
    }
    :flagged(problem) => expect problem is :too_low | :too_brief | :too_faint(_)
  }
}

test "with a named calibrator, the room is what a look at every minute finds, and can be booked" (
  crowd: Crowd,
  naming: Naming,
) {
  set_time_limit(5m)
  scene = crowd.scene()
  target = naming.on(scene.target)
  room = most_room(target, scene.year, scene.taken)
  (least, most) = survey.room_between(target, scene.year, scene.taken)
  expect least <= room <= most
  expect scene.outcome(just_beyond(target, room)) is :flagged(_)
  expect scene.outcome(deepest_within(target, room) else return) is :booked
}

// Both dip below the limit for a short while, hours apart, so they're up together twice a day.
test "near the pole, a target can use the time on either side of its named calibrator's dip" {
  set_time_limit(120s)
  for season in calendar.Season.all {
    target = Target {
      position: position.at("18:00", "-74"),
      receiver: :uhf,
      darkness: :full,
      season,
      calibrator: samples.choice("J2230-7400"),
    }

    (least, most) = survey.room_between(target, 2027, [])
    expect least <= most_room(target, 2027, []) <= most
  }
}
