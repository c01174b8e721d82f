// Why a target can't be observed.
import ./booking { is_in_reach }
import ./calendar { Span, Year }
import ./calibrators { position_error }
import ./instrument
import ./margins { planning_limit }
import ./sky
import ./target { Target }

pub type Problem =
  | too_low
  | too_brief
  | no_calibrator
  // These three are about the calibrator that she named.
  | calibrator_too_far
  | calibrator_too_near
  // It's in reach, but so far north that it's hardly up with the target.
  | calibrator_too_low
  // It may be up in the dark by itself, but not along with a calibrator.
  | never_dark
  // It would fit, but for the targets that come before it.
  | crowded_out(room: Int)
  | too_faint(room: Int)
  // These two are for a group's member that would fit alone, but not with those admitted before it.
  | no_shared_calibrator
  | no_shared_time

pub table Problem.label(self) -> Str {
  :too_low              => "Too low"
  :too_brief            => "Up too briefly"
  :no_calibrator        => "No calibrator"
  :calibrator_too_far   => "Calibrator too far"
  :calibrator_too_near  => "Calibrator too near"
  :calibrator_too_low   => "Calibrator too low"
  :never_dark           => "Not up in the dark"
  :crowded_out(_)       => "Crowded out"
  :too_faint(_)         => "Too faint"
  :no_shared_calibrator => "No shared calibrator"
  :no_shared_time       => "Too little time together"
}

// What each reason says of a target by itself, and the figure that it gives.
pub spec fn Problem.is_true_of(self, target: Target, year: Year, taken: [Span]) -> Bool {
  opaque

  match self {
    :too_low => sky.in_year(target.position, year).highest_elevation() < instrument.elevation_limit
    :too_brief => sky.in_year(target.position, year).pass(0, planning_limit).minutes()
      < instrument.shortest_window
    :no_calibrator => target.calibrator is :blank
      and every it in calibrators.all { not is_in_reach(it, target) }
    :calibrator_too_far => target.calibrator is :named(it)
      and not (it.degrees_from(target.position) <= F64(target.receiver.reach))
    :calibrator_too_near =>
      target.calibrator is :named(it) and it.degrees_from(target.position) <= position_error
    :calibrator_too_low => target.calibrator is :named(_)
      and most_room(Target { ..target, darkness: :any_time }, year, []) <= 0
    :never_dark => most_room(target, year, []) <= 0
    :crowded_out(room) =>
      room == most_room(target, year, taken) and most_room(target, year, []) >= target.exposure()
    :too_faint(room) => room == most_room(target, year, []) and 0 < room < target.exposure()
    :no_shared_calibrator | :no_shared_time => false
  }
}

pub spec fn are_estimates_sound(target: Target, year: Year, taken: [Span]) -> Bool {
  every it in target.calibrator.candidates() {
    if is_in_reach(it, target) { booking.is_estimate_sound(target, it, year, taken) }
  }
}

// The most basic reason why a target couldn't be booked.
pub fn diagnose(target: Target, year: Year, taken: [Span]) -> Problem {
  claim result.is_true_of(target, year, taken)

  source = sky.in_year(target.position, year)
  if source.highest_elevation() < instrument.elevation_limit { return :too_low }
  if source.pass(0, planning_limit).minutes() < instrument.shortest_window { return :too_brief }
  if target.calibrators_in_reach().is_empty() {
    :named(it) = target.calibrator else return :no_calibrator
    if it.may_be_at(target.position) { return :calibrator_too_near }
    return :calibrator_too_far
  }

  room = most_room(target, year, [])
  if room >= target.exposure() { return :crowded_out(most_room(target, year, taken)) }
  if room > 0 { return :too_faint(room) }
  by_day_too = Target { ..target, darkness: :any_time }
  if target.calibrator is :named(_) and most_room(by_day_too, year, []) <= 0 {
    return :calibrator_too_low
  }

  :never_dark
}

// The most exposure that there's room for, with the named calibrator or else whichever is best.
pub fn most_room(target: Target, year: Year, taken: [Span]) -> Int {
  claim every it in target.calibrator.candidates() {
    if is_in_reach(it, target) { booking.room_for(target, it, year, taken) <= result }
  }

  claim result == 0 or any it in target.calibrator.candidates() {
    is_in_reach(it, target) and booking.room_for(target, it, year, taken) == result
  }

  rooms = target.calibrators_in_reach()
    .map(calibrator => booking.room_for(target, calibrator, year, taken))

  rooms.max() else 0
}
