import ./calendar { Minute, Season, Span, Year }
import ./calibrators { Choice }
import ./exposure
import ./instrument { Receiver }
import ./names { NamedTarget, without_names }
import ./plan { Plan }
import ./position { Declination, Position, RightAscension }
import ./problem
import ./proposal { Proposal }
import ./sky
import ./target { Darkness, Target }
import ./typed_targets

pub const sgr_a = Target { position: position.at("17:45:40", "-29:00:28") }
pub const centaurus_a = Target { position: position.at("13:25:27.6", "-43:01:09") }

// A generated Position is nearly always close to zero, so tests draw one of these in its place.
pub data Spot { hour: Hour, minute: Sixtieth, degree: Degree, arcminute: Sixtieth }

pub type Hour = Int where 0 <= it < 24
pub type Degree = Int where -90 <= it < 90
pub type Sixtieth = Int where 0 <= it < 60

pub fn Spot.position(self) -> Position {
  Position {
    ra: RightAscension { centiseconds: (@hour * 60 + @minute) * 6000 },
    dec: Declination { deciarcseconds: (@degree * 60 + @arcminute) * 600 },
  }
}

// From about -74°, a source never sets.
pub type PolarDegree = Int where -90 <= it <= -70

// A time within an observing year.
pub data When { year: Year, week: Week, hour: Hour, minute: Sixtieth }

pub type Week = Int where 0 <= it < 52

pub fn When.time(self) -> Minute {
  calendar.whole_year(@year).from + (@week * 7 * 24 + @hour) * 60 + @minute
}

// The exposure is up to about 250 hours, so that the test is quick.
pub type Depth = Int where 30 <= it <= 2000

pub data Wish { spot: Spot, receiver: Receiver, depth: Depth, darkness: Darkness, season: Season? }

pub fn Wish.target(self) -> Target {
  flux = exposure.Microjanskys.units(@depth * @receiver.noise / 70)
  Target {
    position: @spot.position(),
    receiver: @receiver,
    flux,
    darkness: @darkness,
    season: @season,
  }
}

// The same target at each significance, with the fluxes whose exposures are nearest to this.
fn depths_near(target: Target, minutes: Int) -> List<Target> {
  var found = List<Target>()
  for sigma in 1..=100 {
    tenths = F64(10 * target.receiver.noise * sigma) / F64(max(minutes, 1)).sqrt()
    for units in [tenths.floor() - 1.0, tenths.floor(), tenths.floor() + 1.0] {
      flux = exposure.Flux.of(exposure.Microjanskys.units(units.to_int_clamped())) else continue
      found.push(Target { ..target, flux, sigma })
    }
  }

  found
}

// The deepest that the target can go in this much exposure, if there's room for a minute.
pub fn deepest_within(target: Target, minutes: Int) -> Target? {
  depths_near(target, minutes).filter(it => it.exposure() <= minutes).max_by(it => it.exposure())
}

pub fn just_beyond(target: Target, minutes: Int) -> Target {
  depths_near(target, minutes).filter(it => it.exposure() > minutes).min_by(it => it.exposure())
    else panic("a faint enough signal takes longer")
}

test "there's a depth on each side of an exposure that a round flux needs exactly" {
  target = Target { position: position.at("0", "0") }
  expect deepest_within(target, 100)?.exposure() == 100
    and just_beyond(target, 100).exposure() == 101
  expect deepest_within(target, 0) is none and just_beyond(target, 0).exposure() == 1
}

// A target that's ahead in the list. It's up at much the same time, and takes some quarters of all
// the room that it has.
pub data Rival { hours_later: Offset, darkness: Darkness, quarters: Quarters }

pub type Offset = Int where -6 <= it <= 6
pub type Quarters = Int where 0 <= it <= 4

// A target of any kind, in a year that two others may have crowded.
pub data Crowd { year: Year, wish: Wish, first: Rival, second: Rival }

pub data Scene { year: Year, ahead: List<Target>, taken: List<Span>, target: Target }

pub fn Crowd.scene(self) -> Scene {
  target = Target { ..@wish.target(), id: 3 }
  var ahead = List<Target>(), taken = List<Span>()
  for i, rival in [@first, @second] {
    hour = (@wish.spot.hour + rival.hours_later).floor_mod(24)
    wanted = Target {
      id: i + 1,
      position: Spot { ..@wish.spot, hour, degree: -20 }.position(),
      receiver: :uhf,
      darkness: rival.darkness,
      season: target.season,
    }

    room = problem.most_room(wanted, @year, taken)
    ahead.push(deepest_within(wanted, room * rival.quarters / 4) else continue)
    taken = Plan(ahead, @year).sessions.map(session => session.span)
  }

  Scene { year: @year, ahead, taken, target }
}

// What becomes of this target at the end of the list.
pub fn Scene.outcome(self, target: Target) -> plan.Outcome {
  Plan(@ahead + [target], @year).entries[@ahead.size].outcome
}

// Another member of a target's group, which lies up to 24° from it.
pub data Companion { distance: Distance, bearing: Bearing, depth: Depth }

pub type Distance = Int where 0 <= it <= 24
pub type Bearing = Int where 0 <= it < 12

pub fn Companion.of(self, target: Target) -> Target {
  place = sky.in_2000(target.position).moved(F64(@distance), F64(30 * @bearing))
  Target {
    ..target,
    position: position.at(min(place.ra(), 359.99).to_fixed(3), place.dec().to_fixed(3)),
    flux: exposure.Microjanskys.units(@depth * target.receiver.noise / 70),
  }
}

// Lines to paste, with semicolons between them.
pub const field = "A, 200, -42, 110; B, 201, -42, 110; C, 202, -42, 110"
pub const fornax_line = "Fornax A, 03:22:41.7, -37:12:30, 25"
pub const centaurus_line = "Centaurus A, 13:25:27.6, -43:01:09, 110"

// A proposal for 2027 that has these lines pasted into it.
pub fn pasted(lines: Str, group: Str = "", season: Season? = none) -> Proposal {
  var proposal = Proposal { year: 2027 }
  for it in typed_targets.read_list(lines.replace("; ", "\n")).targets {
    proposal.add(NamedTarget { ..it, target: Target { ..it.target, group, season } })
  }

  proposal
}

// These have no group.
pub fn singles(lines: Str, season: Season? = none) -> List<Target> {
  without_names(pasted(lines, season: season).targets)
}

pub fn group_of(lines: Str, season: Season? = none) -> List<Target> {
  without_names(pasted(lines, group: "Field", season: season).targets)
}

// A proposal that has these targets added in turn, and calls them T1, T2 and so on.
pub fn proposal_of(targets: [Target], year: Year = 2027) -> Proposal {
  var proposal = Proposal { year }
  for i, target in targets { proposal.add(NamedTarget { name: "T{i + 1}", target }) }

  proposal
}

pub fn plan_of(proposal: Proposal) -> Plan { Plan(without_names(proposal.targets), proposal.year) }

// Pointings that are half a degree apart, from this corner, as lines to paste.
pub fn grid(ra: F64, columns: Int, dec: F64, rows: Int, flux: Int) -> Text {
  List
    .filled_by(columns * rows, i => {
      "P{i + 1}, {ra + 0.5 * F64(i / rows)}, {dec + 0.5 * F64(i % rows)}, {flux}"
    })
    .join("\n")
}

// A scene's target, and up to three others of its group.
pub fn Scene.group(self, companions: [Companion]) -> List<Target> {
  first = Target { ..@target, group: "Field" }
  var members: List<Target> = [first]
  for it in companions[..min(companions.size, 3)] {
    members.push(Target { ..it.of(first), id: first.id + members.size })
  }

  members
}

pub fn choice(name: Str) -> Choice { Choice.read(name) else panic("{name} is a name") }

pub fn naming(name: Str, targets: [Target]) -> List<Target> {
  targets.map(it => Target { ..it, calibrator: choice(name) })
}

// A calibrator that she names, which lies up to 24° from the target.
pub data Naming { distance: Distance, bearing: Bearing }

pub fn Naming.on(self, target: Target) -> Target {
  place = Companion { distance: @distance, bearing: @bearing, depth: 30 }.of(target).position
  (ra, dec) = ("{place.ra}".replace(":", ""), "{place.dec}".replace(":", ""))
  Target { ..target, calibrator: choice("J{ra[..4]}{dec[..5]}") }
}
