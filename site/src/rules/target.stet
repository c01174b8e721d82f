// What the astronomer asks for. A target has no name of its own, and names.stet says why.
import unicode
import ./calendar { Season, Span, Year }
import ./calibrators { Calibrator, Choice }
import ./exposure { Flux, Sigma }
import ./instrument { Receiver }
import ./position { Position }
import ./sky

// `sun_below` is an elevation in degrees. The Sun's edge goes from sight at about -0.8.
pub table Darkness | label: Str      | sun_below: F64? {
  any_time         | "Day or night"  | none
  sun_down         | "Sun down"      | -1.0
  full             | "Full darkness" | -18.0
}

pub data Target {
  key id: Int = 0,
  position: Position,
  receiver: Receiver = :l_band,
  flux: Flux = 25.0,
  sigma: Sigma = 5,
  darkness: Darkness = :any_time,
  season: Season? = none,
  // This is as she typed it, and is blank for a target that's observed by itself.
  group: Text = "",
  calibrator: Choice = :blank,
}

pub fn Target.exposure(self) -> Int { exposure.exposure_minutes(@receiver, @flux, @sigma) }

// The part of the year in which it may be observed.
pub fn Target.period(self, year: Year) -> Span {
  if @season is some(season) { season.of_year(year) } else { calendar.whole_year(year) }
}

pub fn Target.degrees_from(self, other: Target) -> F64 {
  sky.degrees_between(@position, other.position)
}

pub fn Target.calibrators_in_reach(self) -> List<Calibrator> {
  calibrators.near(@position, @receiver.reach, among: @calibrator.candidates())
}

pub fn Target.group_name(self) -> Text? {
  trimmed = unicode.trim(@group)
  if trimmed.is_empty() { none } else { some(trimmed) }
}

// Targets are in one group if they have the same key.
pub fn Target.group_key(self) -> Text? { unicode.name_key(try @group_name()) }

// A group has one receiver, calibrator, darkness and season.
pub fn Target.agrees_with(self, other: Target) -> Bool {
  @receiver == other.receiver
    and @calibrator == other.calibrator
    and @darkness == other.darkness
    and @season == other.season
}

pub fn Target.following(self, other: Target) -> Target {
  claim result.agrees_with(other)

  Target {
    ..self,
    receiver: other.receiver,
    calibrator: other.calibrator,
    darkness: other.darkness,
    season: other.season,
  }
}

pub fn Target.flux_text(self) -> Text { exposure.flux_text(@flux) }
