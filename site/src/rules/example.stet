// The proposal that a first visit starts with. Its last target shows what a flag looks like.
import ./known_sources
import ./proposal { Proposal }
import ./target { Target }

fn known(id: Int, name: Str) -> Target {
  source = known_sources.all.first_where(it => it.name == name) else panic("{name} is known")
  Target { id, name, position: source.position }
}

// It can't be a constant, since group names can only be compared as the page runs.
pub fn galaxies() -> Proposal {
  Proposal {
    title: "Winds and fossil lobes in the nearest galaxies",
    investigator: "Dr Naledi Jacobs",
    aim: "We will map the faint outskirts of nearby galaxies, to learn how far black holes and young stars can drive their gas, and how long the traces last.",
    year: 2027,
    targets: [
      Target { ..known(1, "Centaurus A"), flux: 10.0 },
      Target { ..known(2, "Fornax A"), receiver: :uhf, flux: 20.0, darkness: :sun_down },
      Target { ..known(3, "Sagittarius A*"), flux: 12.0, darkness: :full },
      Target {
        ..known(4, "Sculptor Galaxy (NGC 253)"),
        receiver: :hydrogen,
        flux: 900.0,
        darkness: :sun_down,
      },
      Target { ..known(5, "Tarantula Nebula"), flux: 14.0, season: :summer },
      known(6, "Whirlpool Galaxy (M51)"),
    ],
  }
}
