import ./calendar { Minute, Season, Year }
import ./exposure
import ./instrument { Receiver }
import ./position { Declination, Position, RightAscension }
import ./target { Darkness, Target }

// A generated Position is nearly always close to zero, so tests draw one of these in its place.
pub data Spot { hour: Hour, minute: Sixtieth, degree: Degree, arcminute: Sixtieth }

pub type Hour = Int where 0 <= it < 24
pub type Degree = Int where -90 <= it < 90
pub type Sixtieth = Int where 0 <= it < 60

pub fn Spot.position(self) -> Position {
  Position {
    ra: RightAscension { centiseconds: (@hour * 60 + @minute) * 6000 },
    dec: Declination { deciarcseconds: (@degree * 60 + @arcminute) * 600 },
  }
}

// A time within an observing year.
pub data When { year: Year, week: Week, hour: Hour, minute: Sixtieth }

pub type Week = Int where 0 <= it < 52

pub fn When.time(self) -> Minute {
  calendar.whole_year(@year).from + (@week * 7 * 24 + @hour) * 60 + @minute
}

// The exposure is up to about 250 hours, so that the test is quick.
pub type Depth = Int where 30 <= it <= 2000

pub data Wish { spot: Spot, receiver: Receiver, depth: Depth, darkness: Darkness, season: Season? }

pub fn Wish.target(self) -> Target {
  flux = exposure.Microjanskys.units(@depth * @receiver.noise / 70)
  Target {
    name: "",
    position: @spot.position(),
    receiver: @receiver,
    flux,
    darkness: @darkness,
    season: @season,
  }
}
