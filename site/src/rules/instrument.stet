// The figures of the Korhaan Array, a made-up radio telescope in the Karoo.

pub const name = "Korhaan Array"

// These five are in degrees.
pub const latitude = -30.7
pub const longitude = 21.4
pub const elevation_limit = 15.0
pub const sun_clearance = 10.0
pub const short_turn = 8.0

// These are in minutes.
pub const longest_session = 480
pub const shortest_window = 30
pub const first_turn = 5
pub const first_visit = 8
pub const later_visit = 2

// `noise` is the rms of a one-minute exposure, in microjanskys. `scan` is how many minutes the
// dishes may stay away from the calibrator, and `reach` is how many degrees off that may be.
pub table Receiver | label: Str   | tuning: Str           | noise: Int | scan: Int | reach: Int {
  uhf              | "UHF band"   | "580–1015 MHz"        | 110        | 30        | 20
  l_band           | "L band"     | "900–1670 MHz"        | 70         | 20        | 15
  s_band           | "S band"     | "1750–3500 MHz"       | 80         | 12        | 10
  hydrogen         | "21 cm line" | "one 200 kHz channel" | 4200       | 20        | 15
}

pub type Turn = Int where 1 <= it <= 2

// The minutes that it takes to turn between a target and its calibrator, or from one member of a
// group to the next, and to settle there.
pub fn turn_across(degrees: F64) -> Turn {
  if degrees <= short_turn { 1 } else { 2 }
}
