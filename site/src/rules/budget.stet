// Adds up the minutes of some sessions.
import ./calendar { Season, season_at }
import ./session { Activity, Session }

pub type Budget {
  pub readonly requested: Int,
  pub readonly exposure: Int,
  pub readonly calibration: Int,
  pub readonly turning: Int,
  pub readonly sessions: Int,
}
  claim @requested == @exposure + @calibration + @turning

// What's requested is the time on the clock, from the start of each session to its end.
pub fn Budget.of(sessions: [Session]) -> Budget {
  claim result.requested == sessions.sum(session => session.span.to - session.span.from)
  claim result.exposure == sessions.sum(session => session.exposure)
  claim result.calibration == sessions.sum(session => session.calibration)
  claim result.turning == sessions.sum(session => session.turning)
  claim result.sessions == sessions.size

  Budget {
    requested: sessions.sum(session => session.span.to - session.span.from),
    exposure: sessions.sum(session => session.exposure),
    calibration: sessions.sum(session => session.calibration),
    turning: sessions.sum(session => session.turning),
    sessions: sessions.size,
  }
}

pub fn Budget.minutes_of(self, activity: Activity) -> Int {
  match activity {
    :exposure => @exposure
    :calibration => @calibration
    :turning => @turning
  }
}

fn Budget.plus(self, session: Session) -> Budget {
  Budget {
    requested: @requested + session.span.minutes(),
    exposure: @exposure + session.exposure,
    calibration: @calibration + session.calibration,
    turning: @turning + session.turning,
    sessions: @sessions + 1,
  }
}

pub spec fn Budget.is_total_of(self, sessions: [Session]) -> Bool {
  @requested == sessions.sum(session => session.span.to - session.span.from)
    and @exposure == sessions.sum(session => session.exposure)
    and @calibration == sessions.sum(session => session.calibration)
    and @turning == sessions.sum(session => session.turning)
    and @sessions == sessions.size
}

pub spec fn starting_in(season: Season, sessions: [Session]) -> [Session] {
  sessions.filter(session => season_at(session.span.from) == season)
}

// A budget for each of Season.all. A session counts toward the season in which it starts.
pub fn by_season(sessions: [Session]) -> List<Budget> {
  claim result.size == Season.all.size
  claim result.sum(season => season.requested)
    == sessions.sum(session => session.span.to - session.span.from)
  claim every season: Season {
    result[Int(season)].is_total_of(starting_in(season, sessions))
  }

  var seasons = List.filled(Season.all.size, Budget.of([]))
  for at, session in sessions {
    invariant every season: Season {
      seasons[Int(season)].is_total_of(starting_in(season, sessions[..at]))
    }

    spec before = seasons
    place = Int(season_at(session.span.from))
    seasons[place] = seasons[place].plus(session)
    prove every season: Season {
      seasons[Int(season)].is_total_of(starting_in(season, sessions[..at + 1]))
    } by {
      spec earlier = starting_in(season, sessions[..at])
      prove before[Int(season)].is_total_of(earlier)
      if season == season_at(session.span.from) {
        prove starting_in(season, sessions[..at + 1]) == earlier + [session]
      } else {
        prove starting_in(season, sessions[..at + 1]) == earlier
        prove seasons[Int(season)] == before[Int(season)]
      }
    }
  }

  seasons
}
