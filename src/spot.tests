import ./helpers { nearest_float, whole_study }

fn only_spot(lines: Str) -> Spot { whole_study(lines, 1).exact_spot(0, 0) }

test "the clearance is half the diameter, less the walk-off and 1.5 radii" {
  study = whole_study("mirror flat tilt 0.5; gap 900; mirror 1000 aperture 3.8", 1, "1064")
  spot = study.exact_spot(0, 0)
  expect spot.reach().to_fixed(9) == "2.011986500"
  expect spot.clearance(study.cavity.apertures[0]).to_fixed(9) == "-0.111986500"
}

test "without a wavelength, the beam has no radius" {
  spot = only_spot("mirror flat tilt 0.5; gap 900; mirror 1000 aperture 3.8")
  expect spot.radius.top.is_zero() and nearest_float(spot.reach()) == 0.5
}

test "an aperture moves with its offset, even on a flat mirror, and tilt doesn't matter" {
  middle = each("mirror flat aperture 1", "iris 1", "iris 1 tilt 500")
  spot = only_spot("mirror flat; gap 20; {middle} offset -0.25; gap 20; mirror 200 offset 0.5")
  expect nearest_float(spot.walk_off) == 0.75
}

// A loose bound would be right, but would send every sample to the slow exact arithmetic.
test "a reach's bound stays small in a long cavity" {
  lines = "mirror flat; {"gap 100; lens 90 offset 0.1 aperture 9; ".repeat(200)}mirror flat"
  expect whole_study(lines, 1).estimate_reaches(0).all(reach => reach.error < 1e-6)
  expect whole_study(lines, 1, "1064").estimate_reaches(0).all(reach => reach.error < 2e-6)
}
