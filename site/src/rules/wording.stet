// Sentences about a target, which the editor and the technical case share.
import ./booking { Booking }
import ./budget { Budget }
import ./calendar { length_text }
import ./calibrators
import ./instrument { Receiver }
import ./margins
import ./names { Names }
import ./plan { Entry, Plan }
import ./problem { Problem }
import ./sky
import ./target { Target }

pub fn degrees_text(degrees: F64) -> Text { "{degrees.to_fixed(1)}°" }

pub const limit_text = "{instrument.elevation_limit.to_fixed(0)}°"

// How long the target is above the limit on each pass.
pub fn visibility(target: Target, year: calendar.Year) -> Text {
  source = sky.in_year(target.position, year)
  highest = degrees_text(source.highest_elevation())
  arc = source.half_arc(instrument.elevation_limit)
  if arc == 180.0 {
    return "It climbs to {highest}, and never sinks below the {limit_text} limit."
  }

  minutes = sky.minutes_to_turn(2.0 * arc).round().to_int_clamped()
  "It climbs to {highest}, and is above the {limit_text} limit for {length_text(minutes)} a day."
}

pub fn calibration(booking: Booking, target: Target) -> Text {
  away = degrees_text(booking.calibrator.degrees_from(target.position))
  "Its calibrator is {booking.calibrator.name}, {away} away, which is visited after every {target.receiver.scan} minutes of exposure or sooner.{credit(target)}"
}

// This follows a sentence about the calibrator.
pub fn credit(target: Target) -> Text {
  if target.calibrator is :named(_) { " The investigator chose this calibrator." } else { "" }
}

// Why this entry is flagged.
pub fn explain(problem: Problem, entry: Entry, planned: Plan, names: Names) -> Text {
  admitted = planned.admitted_ahead(entry).map(member => names.title(member))
  problem_text(problem, entry.target, planned.year, admitted)
}

// `admitted` has the names of the members of its group that were booked ahead of it.
fn problem_text(problem: Problem, target: Target, year: calendar.Year, admitted: [Text]) -> Text {
  place = if target.group_name() is none { "it" } else { "its group" }
  needs = "It needs {length_text(target.exposure())} of exposure"
  match problem {
    :too_low => too_low(sky.in_year(target.position, year).highest_elevation())
    :too_brief => "It only grazes the {limit_text} limit, and a session needs it safely above that for {instrument.shortest_window} minutes."
    :no_calibrator => no_calibrator(target)
    :calibrator_too_far => too_far(target)
    :calibrator_too_near => "The investigator's calibrator, {calibrator_text(target)}, is {degrees_text(degrees_to_named(target))} away, and may be the target itself. It has to be over {degrees_text(calibrators.position_error)} away."
    :calibrator_too_low => "The investigator's calibrator, {calibrator_text(target)}, is too low while the target is up. A session needs them both safely above the {limit_text} limit for {instrument.shortest_window} minutes."
    :never_dark => "In {period_text(target)}, it and {calibrator_text(target)} are never both up in the dark for long enough. A session needs {instrument.shortest_window} minutes, and a margin at each end."
    :crowded_out(room) => "{needs}, and at one session a day, the targets ahead of {place} leave room for {length_text(room)}."
    :too_faint(room) =>
      "{needs}, and at one session a day, {period_text(target)} has room for {length_text(room)}."
    :no_shared_calibrator => "It would fit alone, but no calibrator serves it along with {names_text(admitted)}. The {target.receiver.label} needs one that's within {target.receiver.reach}° of them all, and over {degrees_text(calibrators.position_error)} from each."
    :no_shared_time => "{needs}, and would fit alone. But at one session a day, and only while they can all be observed, there's too little time for it along with {names_text(admitted)}."
  }
}

fn names_text(names: [Text]) -> Text {
  match names {
    [] => "the rest of its group"
    [only] => only
    [one, two] => "{one} and {two}"
    [one, two, three] => "{one}, {two} and {three}"
    [one, two, ..] => "{one}, {two} and {names.size - 2} others"
  }
}

fn too_low(highest: F64) -> Text {
  if highest <= 0.0 { return "It never rises over the Karoo." }

  // It's rounded down, so that 14.96° doesn't look as if it reached the limit.
  "It climbs to only {degrees_text((highest * 10.0).floor() / 10.0)}, and the dishes can't point below {limit_text}."
}

fn no_calibrator(target: Target) -> Text {
  nearest = calibrators.nearest(target.position)
  away = degrees_text((nearest.degrees_from(target.position) * 10.0).ceil() / 10.0)
  needs = "The {target.receiver.label} needs a calibrator within {target.receiver.reach}°"
  if calibrators.all.first_where(it => it.may_be_at(target.position)) is some(own) {
    return "{needs}. {own.name} may be the target itself, and the next, {nearest.name}, is {away} away."
  }

  "{needs}, and the nearest, {nearest.name}, is {away} away."
}

fn too_far(target: Target) -> Text {
  // Just beyond the reach it's rounded up, so that 15.04° doesn't look as if it were within 15°.
  away = max(degrees_to_named(target), F64(target.receiver.reach) + 0.1)
  "The investigator's calibrator, {calibrator_text(target)}, is {degrees_text(away)} away, and the {target.receiver.label}'s reach is {target.receiver.reach}°."
}

fn degrees_to_named(target: Target) -> F64 {
  :named(it) = target.calibrator else panic("only a target that names one is flagged for it")
  it.degrees_from(target.position)
}

fn calibrator_text(target: Target) -> Text {
  if target.calibrator is :named(it) { it.name } else { "a calibrator" }
}

fn period_text(target: Target) -> Text {
  if target.season is some(season) { season.name } else { "the whole year" }
}

// If the number of scans is given, that's said too.
pub fn parts_text(spent: Budget, scans: Int? = none) -> Text {
  in_scans = scans.map(count => " in {count.with_noun("scan", "scans")}") else ""
  "{length_text(spent.exposure)} of exposure{in_scans}, {length_text(spent.calibration)} of calibration and {length_text(spent.turning)} of turning"
}

pub const method: List<Text> = [
  "Exposure follows the radiometer equation. It is (noise × significance ÷ signal)² minutes, rounded up, where the noise is the receiver's in one minute. So half the signal takes four times as long.",
  "That noise is {Receiver.all.map(it => "{it.noise.with_commas()} µJy in the {it.label}").join(", ")}.",
  "A session starts with {instrument.first_turn} minutes of turning and {instrument.first_visit} on the calibrator. Each scan of the target is followed by {instrument.later_visit} more minutes on the calibrator. A turn between the two takes 1 minute, or 2 if they are over {instrument.short_turn.to_fixed(0)}° apart.",
  "The targets of a group share their sessions and one calibrator, and are observed in rounds. A round is a turn, one or more scans with a turn between each two, a turn back, and one visit of {instrument.later_visit} minutes. Each of these turns goes by its own distance. A round's scans and the turns between them last no longer than the receiver's longest scan. The members go in order, and a scan that doesn't fit whole begins a new round. The limits below hold for a group as a whole, and for every member throughout.",
  "A session lasts {length_text(instrument.longest_session)} at most. The target and its calibrator are both above {limit_text} throughout, and at least {instrument.sun_clearance.to_fixed(0)}° from the Sun. No two sessions overlap.",
  "A target gets about one session a day at most, in a free window of {instrument.shortest_window} minutes or more. The window has a margin of {degrees_text(margins.margin)} from each limit, or {degrees_text(margins.margin + calibrators.position_error)} for the calibrator, and of a few minutes at dusk and dawn.",
  "Times are in South African Standard Time (UTC+2). The seasons are the southern ones, and a session counts toward the one in which it starts.",
]
