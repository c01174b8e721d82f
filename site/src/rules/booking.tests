import ./almanac
import ./position
import ./samples { Companion, Crowd, Scene, Spot, centaurus_a }

fn booked(target: Target, taken: [Span] = []) -> Booking {
  book(Party(target, 2027), calibrators.nearest(target.position), taken) else panic("it fits")
}

test "a short exposure is one session, with the target's peak in its middle" {
  [only] = booked(Target { ..centaurus_a, flux: 35.0 }).sessions else panic("there's one")
  expect only.span.minutes() == 100 + 13 + 5 * 4
  rising = almanac.elevation(centaurus_a.position, F64(only.span.from))
  expect rising.is_near(almanac.elevation(centaurus_a.position, F64(only.span.to)), 0.3)
}

test "a little more than a session holds makes two even sessions" {
  // These need 383 and 389 minutes, and eight hours hold 387.
  expect booked(Target { ..centaurus_a, flux: 17.9 }).sessions.size == 1
  expect booked(Target { ..centaurus_a, flux: 7.1, sigma: 2 }).sessions.map(it => it.exposure)
    == [195, 194]
}

// The claims take the scans and the 8° from instrument.stet, so these figures were worked by hand.
test "each receiver has its own scans, and a turn takes longer beyond 8°" {
  (receiver, tenths, scans) = each(
    (instrument.Receiver.uhf, 500, 5),
    (instrument.Receiver.l_band, 319, 7),
    (instrument.Receiver.s_band, 365, 11),
    (instrument.Receiver.hydrogen, 19100, 7),
  )
  (dec, turn) = each(("-50:55", 1), ("-51:05", 2))
  calibrator = Calibrator { name: "Due south", position: position.at("13:25:27.6", dec) }
  wanted = Target { ..centaurus_a, receiver, flux: exposure.Microjanskys.units(tenths) }
  booking = book(Party(wanted, 2027), calibrator, []) else panic("it fits")
  expect booking.sessions.map(it => (it.exposure, it.calibration, it.turning))
    == [(121, 8 + 2 * scans, 5 + 2 * turn * scans)]
}

test "an opening that's wrong is cut down to where both sources are up" {
  conditions = Conditions {
    targets: [sky.in_year(centaurus_a.position, 2027)],
    calibrator: sky.in_year(position.at("15:00", "-30"), 2027),
    darkness: :any_time,
  }

  peak = conditions.targets[0].transit(calendar.month_start(2027, 5))
  whole_day = Opening { span: Span { from: peak - 700, to: peak + 700 }, peak }
  [kept] =
    cut_down([whole_day, whole_day], conditions, []) else panic("the second overlaps the first")
  expect almanac.elevation(position.at("15:00", "-30"), F64(kept.span.from)).is_near(15.5, 0.15)
  expect almanac.elevation(centaurus_a.position, F64(kept.span.to)).is_near(15.2, 0.15)
}

test "an opening that's wrong is cut off before the Sun comes within 10°" {
  // This is on the Sun's path, which it reaches on 21 March. So it's 10° off on the 11th.
  place = position.at("0", "0")
  source = sky.in_year(place, 2027)
  clear = sky.in_year(position.at("0", "-30"), 2027)

  // A calibrator keeps 0.3° more, which costs it the last day.
  (conditions, last_days) = each(
    (Conditions { targets: [clear, source], calibrator: clear, darkness: :any_time }, 1),
    (Conditions { targets: [source], calibrator: clear, darkness: :any_time }, 1),
    (Conditions { targets: [clear], calibrator: source, darkness: :any_time }, 0),
  )
  found = List.filled_by(31, day => {
    peak = source.transit(calendar.month_start(2027, 3) + day * 1440 + 720)
    Opening { span: Span { from: peak - 240, to: peak + 240 }, peak }
  })

  kept = cut_down(found, conditions, [])
  expect kept.map(it => calendar.date_at(it.span.from).day)
    == [1, 2, 3, 4, 5, 6, 7, 8, 9, 10] + List.filled(last_days, 31)
}

test "if an opening that's used is wrong, the exposure goes in what's left of them all" {
  calibrator = calibrators.nearest(centaurus_a.position)
  members = List.filled(each(1, 2), centaurus_a)
  found = estimate.openings_for(centaurus_a, calibrator, 2027, [])[..3]
  conditions = conditions_for(members, calibrator, 2027)
  division = divide_and_check(found, members, calibrator, conditions, [found[0].span])
    else panic("the others have room")

  // Each member needs 196 minutes, and an opening holds 387.
  expect division.size == members.size and division.all(it => found[1..].has(it.opening))
  expect divide_and_check(found, members, calibrator, conditions, found.map(it => it.span)) is none
}

test "time that's taken is left alone" {
  autumn = calendar.Season.autumn.of_year(2027)
  expect booked(centaurus_a).sessions[0].span.is_within(autumn)
  expect booked(centaurus_a, taken: [autumn]).sessions[0].span.is_apart_from(autumn)
  expect book(Party(centaurus_a, 2027), calibrators.nearest(centaurus_a.position), [
    calendar.whole_year(2027),
  ]) is none
}

fn expect_sound(found: [Opening], conditions: Conditions, taken: [Span]) {
  spans = found.map(it => it.span).sorted_by(it => it.from)
  for i, span in spans {
    expect span.from < span.to and conditions.stretch_of(span) == span
    expect is_free(span, taken) and (i == 0 or spans[i - 1].to <= span.from)
  }
}

// This is is_estimate_sound, which the claims on flags take as given. Without it, a target could be
// refused although the page says that there's room for it.
test "every estimated opening can be used in full, in any season and however crowded" (
  crowd: Crowd,
) {
  set_time_limit(120s)
  Scene { year, taken, target, .. } = crowd.scene()

  // The nearest is tried even if it's out of reach, so that no part of the sky is left out.
  var tried = calibrators.near(target.position, target.receiver.reach)
  if tried.is_empty() { tried.push(calibrators.nearest(target.position)) }
  for calibrator in tried {
    conditions = conditions_for([target], calibrator, year)
    expect_sound(estimate.openings_for(target, calibrator, year, taken), conditions, taken)
  }
}

test "every estimated opening of a group can be used in full" (
  crowd: Crowd,
  second: Companion,
  third: Companion,
) {
  set_time_limit(120s)
  Scene { year, taken, target, .. } = crowd.scene()
  party = Party(target, year).along_with(second.of(target)).along_with(third.of(target))
  calibrator = party.best_calibrators().first() else return
  conditions = conditions_for(party.members, calibrator, year)
  expect_sound(party.openings(calibrator, taken), conditions, taken)
}
