// Some famous sources, so that their positions needn't be looked up.
import ./position { Position }

pub data KnownSource { name: Text, position: Position }

fn source(name: Str, ra: Str, dec: Str) -> KnownSource {
  KnownSource { name, position: position.at(ra, dec) }
}

pub const all: List<KnownSource> = [
  source("3C 273", "12:29:06.7", "+02:03:09"),
  source("47 Tucanae", "00:24:05.4", "-72:04:53"),
  source("Abell 2744", "00:14:21", "-30:23:50"),
  source("Andromeda Galaxy (M31)", "00:42:44.3", "+41:16:09"),
  source("Antennae Galaxies", "12:01:53", "-18:52:10"),
  source("Bullet Cluster", "06:58:38", "-55:57:00"),
  source("Cassiopeia A", "23:23:24", "+58:48:54"),
  source("Centaurus A", "13:25:27.6", "-43:01:09"),
  source("Chandra Deep Field South", "03:32:28", "-27:48:30"),
  source("Coma Cluster", "12:59:49", "+27:58:50"),
  source("COSMOS field", "10:00:28.6", "+02:12:21"),
  source("Crab Nebula (M1)", "05:34:31.9", "+22:00:52"),
  source("Cygnus A", "19:59:28.4", "+40:44:02"),
  source("Double Pulsar", "07:37:51.2", "-30:39:41"),
  source("Eta Carinae", "10:45:03.6", "-59:41:04"),
  source("Fornax A", "03:22:41.7", "-37:12:30"),
  source("Hercules A", "16:51:08.1", "+04:59:33"),
  source("Hydra A", "09:18:05.7", "-12:05:44"),
  source("Omega Centauri", "13:26:47.3", "-47:28:46"),
  source("Orion Nebula (M42)", "05:35:17.3", "-05:23:28"),
  source("Pictor A", "05:19:49.7", "-45:46:44"),
  source("Sagittarius A*", "17:45:40.0", "-29:00:28"),
  source("Sculptor Galaxy (NGC 253)", "00:47:33.1", "-25:17:18"),
  source("Small Magellanic Cloud", "00:52:45", "-72:49:43"),
  source("SN 1987A", "05:35:28.0", "-69:16:11"),
  source("Sombrero Galaxy (M104)", "12:39:59.4", "-11:37:23"),
  source("Southern Pinwheel (M83)", "13:37:00.9", "-29:51:57"),
  source("SS 433", "19:11:49.6", "+04:58:58"),
  source("Tarantula Nebula", "05:38:38", "-69:05:42"),
  source("Terzan 5", "17:48:04.8", "-24:46:45"),
  source("Vela Pulsar", "08:35:20.6", "-45:10:35"),
  source("Virgo A (M87)", "12:30:49.4", "+12:23:28"),
  source("Whirlpool Galaxy (M51)", "13:29:52.7", "+47:11:43"),
]
