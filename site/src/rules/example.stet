// The proposal that a first visit starts with. Its last target shows what a flag looks like.
import ./calendar { Season }
import ./exposure { Flux }
import ./instrument { Receiver }
import ./known_sources
import ./names { NamedTarget }
import ./proposal { Proposal }
import ./target { Darkness, Target }

fn known(
  id: Int,
  name: Str,
  receiver: Receiver = :l_band,
  flux: Flux = 25.0,
  darkness: Darkness = :any_time,
  season: Season? = none,
) -> NamedTarget {
  source = known_sources.all.first_where(it => it.name == name) else panic("{name} is known")
  NamedTarget {
    name,
    target: Target { id, position: source.position, receiver, flux, darkness, season },
  }
}

// It can't be a constant, since group names can only be compared as the page runs.
pub fn galaxies() -> Proposal {
  Proposal {
    title: "Winds and fossil lobes in the nearest galaxies",
    investigator: "Dr Naledi Jacobs",
    aim: "We will map the faint outskirts of nearby galaxies, to learn how far black holes and young stars can drive their gas, and how long the traces last.",
    year: 2027,
    targets: [
      known(1, "Centaurus A", flux: 10.0),
      known(2, "Fornax A", receiver: :uhf, flux: 20.0, darkness: :sun_down),
      known(3, "Sagittarius A*", flux: 12.0, darkness: :full),
      known(4, "Sculptor Galaxy (NGC 253)", receiver: :hydrogen, flux: 900.0, darkness: :sun_down),
      known(5, "Tarantula Nebula", flux: 14.0, season: :summer),
      known(6, "Whirlpool Galaxy (M51)"),
    ],
  }
}
