// The radiometer equation: noise falls with the square root of the time spent on a source.
// It's worked in whole numbers, so that no rounding can make a fainter signal come out cheaper.
import ./instrument { Receiver }

pub type Microjanskys = Decimal(1)
pub type Flux = Microjanskys where 0.1 <= it <= 1_000_000

// How many times stronger than the noise a signal has to be.
pub type Sigma = Int where 1 <= it <= 100

pub const flux_rule = "must be from 0.1 to 1000000, with one decimal at most"
pub const sigma_rule = "must be a whole number from 1 to 100"

pub fn read_flux(text: Str) -> Flux? { Flux.of(try Microjanskys.read(text.trim())) }
pub fn read_sigma(text: Str) -> Sigma? { Sigma.of(try text.trim().to_int()) }

// Whether noise / √minutes is at most flux / sigma, with both sides squared.
spec fn detects(receiver: Receiver, flux: Flux, sigma: Sigma, minutes: Int) -> Bool {
  faintest_in_a_minute = 10 * receiver.noise * sigma
  faintest_in_a_minute * faintest_in_a_minute <= minutes * (flux.units * flux.units)
}

// The fewest whole minutes on the target that detect the signal.
pub fn exposure_minutes(receiver: Receiver, flux: Flux, sigma: Sigma) -> Int {
  claim result >= 1
  claim detects(receiver, flux, sigma, result)
  claim not detects(receiver, flux, sigma, result - 1)

  threshold = 10 * receiver.noise * sigma  // A Flux counts in tenths.
  (threshold * threshold).ceil_div(flux.units * flux.units)
}

pub proof fn fainter_is_never_shorter(receiver: Receiver, faint: Flux, bright: Flux, sigma: Sigma) {
  require faint <= bright

  claim exposure_minutes(receiver, faint, sigma) >= exposure_minutes(receiver, bright, sigma)
}

// The rms noise, in microjanskys, that's left after this many minutes.
pub fn noise_after(receiver: Receiver, minutes: Int) -> F64 {
  F64(receiver.noise) / F64(minutes).sqrt()
}

pub fn flux_text(flux: Flux) -> Text {
  tenths = if flux.units % 10 == 0 { "" } else { ".{flux.units % 10}" }
  "{(flux.units / 10).with_commas()}{tenths} µJy"
}

// Round fluxes from 1 to 10,000 µJy, for a slider to step through.
pub const notches: List<Flux> = round_fluxes()

fn round_fluxes() -> List<Flux> {
  var fluxes = List<Flux>()
  for decade in [1, 10, 100, 1000] {
    for tenths in [10, 11, 12, 14, 16, 18, 20, 22, 25, 28, 32, 35, 40, 45, 50, 60, 70, 80, 90] {
      fluxes.push(Microjanskys.units(decade * tenths))
    }
  }

  fluxes + [10_000.0]
}

// The first notch that's no fainter than this flux, or else the last.
pub fn notch_for(flux: Flux) -> Int {
  notches.find_where(notch => notch >= flux) else notches.size - 1
}
