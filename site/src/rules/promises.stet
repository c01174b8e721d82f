// What the technical case promises the committee. The figures and the months are written out here,
// so that a slip in instrument.stet or calendar.stet can't change a rule along with the code.
import time
import ./booking { Booking }
import ./calendar { Minute, Season, Year, date_at, season_at }
import ./calibrators { Calibrator, Choice }
import ./plan { Plan }
import ./session { Session, are_in_one_round }
import ./sky
import ./target { Target }

spec fn is_in_year(date: time.Date, year: Year) -> Bool {
  date.year == year and date.month >= 3 or date.year == year + 1 and date.month <= 2
}

spec fn is_in_season(date: time.Date, season: Season) -> Bool {
  match season {
    :autumn => date.month is 3 | 4 | 5
    :winter => date.month is 6 | 7 | 8
    :spring => date.month is 9 | 10 | 11
    :summer => date.month is 12 | 1 | 2
  }
}

pub proof fn sessions_are_when_she_asked(booking: Booking) {
  claim every session in booking.sessions {
    session.span.to - session.span.from <= 8 * 60
      and every minute in session.span.from..session.span.to {
        date_at(minute) returns _
          and is_in_year(date_at(minute), booking.year)
          and every member in booking.members {
            if member.season is some(season) { is_in_season(date_at(minute), season) }
          }
      }
  }
}

// The calibrator has 0.3° to spare, since the real source may be that far from its listed position.
pub proof fn the_sky_allows_every_session(booking: Booking, member: Target) {
  require booking.members.has(member)

  spec target = sky.in_year(member.position, booking.year)
  spec calibrator = sky.in_year(booking.calibrator.position, booking.year)
  claim every session in booking.sessions {
    every minute in session.span.from..=session.span.to {
      target.elevation(minute) >= 15.0
        and calibrator.elevation(minute) >= 15.3
        and target.angle_to(sky.sun_at(minute)) >= 10.0
        and calibrator.angle_to(sky.sun_at(minute)) >= 10.3
        and match member.darkness {
          :any_time => true
          :sun_down => sky.sun_elevation(minute) <= -1.0
          :full => sky.sun_elevation(minute) <= -18.0
        }
    }
  }
}

// The noise after m minutes is the receiver's over √m, and the signal has to be sigma times that.
// Both sides are squared here, and are in tenths of a microjansky.
pub proof fn the_exposure_is_just_enough(booking: Booking, place: Size) {
  require place < booking.members.size

  spec member = booking.members[place]
  spec minutes = booking.sessions.sum(session => session.exact_exposure_of(place))
  spec signal = member.flux.units
  spec noise = 10 * member.receiver.noise * member.sigma
  claim (minutes - 1) * (signal * signal) < noise * noise <= minutes * (signal * signal)
}

pub proof fn seasons_go_by_the_month(minute: Minute, season: Season) {
  claim if date_at(minute) returns date {
    (season_at(minute) == season) == is_in_season(date, season)
  }
}

pub proof fn no_minute_is_booked_twice(planned: Plan, minute: Minute) {
  claim every i, one in planned.sessions {
    every j, other in planned.sessions {
      if one.span.from <= minute < one.span.to and other.span.from <= minute < other.span.to {
        i == j
      }
    }
  }
}

// The totals are made from the plan's sessions, so none may be lost or added on the way there.
pub proof fn the_plan_has_just_what_is_booked(planned: Plan) {
  claim planned.sessions == planned.entries.flat_map(entry => match entry.verdict.booking {
    some(booking) => booking.sessions[..]
    none => []
  })
}

// Each target that gets time has the calibrator that it names, or else one from the page's list.
pub proof fn every_target_has_the_calibrator_it_asked_for(planned: Plan) {
  claim every entry in planned.entries {
    if entry.outcome is :booked {
      planned.entries[entry.first].verdict.booking is some(booking)
        and match entry.target.calibrator {
          :named(wanted) => booking.calibrator == wanted
          :blank => calibrators.all.has(booking.calibrator)
        }
    }
  }
}

// The claims on a flag's fairness go by the candidates, so none may be left out of those.
pub proof fn every_allowed_calibrator_is_a_candidate(wanted: Calibrator) {
  claim Choice.blank.candidates() == calibrators.all
  claim Choice.named(wanted).candidates() == [wanted]
}

// The time away from the calibrator is never more than the receiver's longest scan.
pub proof fn no_round_is_too_long(booking: Booking, session: Session, first: Size, last: Size) {
  require booking.sessions.has(session), are_in_one_round(session.steps, first, last)

  claim every member in booking.members {
    session.steps[first..last + 1].sum(step => step.minutes) <= match member.receiver {
      :uhf => 30
      :l_band | :hydrogen => 20
      :s_band => 12
    }
  }
}

// With one target, every scan has a visit on both sides, with only a turn between.
pub proof fn a_lone_scan_is_between_visits(booking: Booking, session: Session) {
  require booking.members.size == 1, booking.sessions.has(session)

  claim every place, step in session.steps {
    if step.activity == :exposure {
      2 <= place < session.steps.size - 2
        and session.steps[place - 2].activity == :calibration
        and session.steps[place - 1].activity == :turning
        and session.steps[place + 1].activity == :turning
        and session.steps[place + 2].activity == :calibration
    }
  }
}
