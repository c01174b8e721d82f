test "exposures match the radiometer equation, worked by hand" {
  expect exposure_minutes(:l_band, 35.0, 5) == 100
  expect exposure_minutes(:l_band, 20.0, 5) == 307  // 17.5² is 306.25.
  expect exposure_minutes(:uhf, 110.0, 3) == 9
  expect exposure_minutes(:s_band, 40.0, 10) == 400
  expect exposure_minutes(:hydrogen, 1000.0, 5) == 441
}

test "the extremes neither overflow nor come to nothing" {
  expect exposure_minutes(:hydrogen, 0.1, 100) == 17_640_000_000_000
  expect exposure_minutes(:l_band, 1_000_000.0, 1) == 1
}

test "the noise that's left is low enough" (receiver: Receiver, flux: Flux, sigma: Sigma) {
  noise = noise_after(receiver, exposure_minutes(receiver, flux, sigma))
  expect noise * F64(sigma) <= F64(flux.units) / 10.0 * 1.000001
}

expect flux_text(0.1) == "0.1 µJy" and flux_text(1200.0) == "1,200 µJy"
