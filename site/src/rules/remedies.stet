// Single changes that would let a flagged target be observed.
import ./calendar { Span, Year }
import ./exposure
import ./instrument { Receiver }
import ./problem { most_room }
import ./target { Darkness, Target }

pub data Remedy { key label: Text, target: Target }

pub fn find(target: Target, year: Year, taken: [Span]) -> List<Remedy> {
  // There's room for each, so by Plan.new's claim it's booked wherever the estimates are sound.
  claim every remedy in result {
    most_room(remedy.target, year, taken) >= remedy.target.exposure()
  }

  // It's still the same source, at the same significance.
  claim every remedy in result {
    remedy.target.id == target.id
      and remedy.target.name == target.name
      and remedy.target.position == target.position
      and remedy.target.sigma == target.sigma
  }

  kinds = [
    whole_year(target),
    more_light(target),
    other_bands(target),
    brighter(target, year, taken),
  ]

  // Of each kind, only the smallest change that works is offered.
  kinds.filter_map(
    remedies => remedies.first_where(
      remedy => most_room(remedy.target, year, taken) >= remedy.target.exposure()
    )
  )
}

fn whole_year(target: Target) -> List<Remedy> {
  if target.season is none { return [] }
  [Remedy { label: "Use the whole year", target: Target { ..target, season: none } }]
}

fn more_light(target: Target) -> List<Remedy> {
  twilight = Remedy { label: "Allow twilight", target: Target { ..target, darkness: :sun_down } }
  daylight = Remedy { label: "Allow daylight", target: Target { ..target, darkness: :any_time } }
  match target.darkness {
    :full => [twilight, daylight]
    :sun_down => [daylight]
    :any_time => []
  }
}

// The hydrogen line is at one frequency, so no other receiver can stand in for it.
fn other_bands(target: Target) -> List<Remedy> {
  if target.receiver == :hydrogen { return [] }
  [Receiver.l_band, Receiver.uhf]
    .filter(receiver => receiver != target.receiver)
    .map(receiver => Remedy {
      label: "Use the {receiver.label}",
      target: Target { ..target, receiver },
    })
}

fn brighter(target: Target, year: Year, taken: [Span]) -> List<Remedy> {
  room = most_room(target, year, taken)
  flux = exposure.notches.first_where(notch => Target { ..target, flux: notch }.exposure() <= room)
    else return []
  [Remedy { label: "Settle for {exposure.flux_text(flux)}", target: Target { ..target, flux } }]
}
