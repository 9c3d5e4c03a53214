import sim
import ./fraction { Numeral }
import ./helpers {
  draw_apertures, draw_cavity, draw_extreme_cavity, draw_study, nearest_float, wavelengths,
  whole_study,
}
import ./model

fn tilts(range: Str, size: Int) -> List<F64> {
  study = whole_study("mirror flat tilt {range}; mirror flat", size)
  List.filled_by(size, step => {
    nearest_float(value(:swept(0), study.cavity, study.setting(step))) else panic("it's small")
  })
}

test "a range's steps are evenly spaced, and a single step is in the middle" {
  expect tilts("-1..3", 5) == [-1.0, 0.0, 1.0, 2.0, 3.0]
  expect tilts("-1..3", 1) == [1.0]
}

test "rounding carries no step past the ends of a narrow range" {
  (low, high) = each((49.0, 49.000000000000007), (-0.30000000000000004, -0.3))
  expect tilts("{low}..{high}", 101).all(tilt => low <= tilt <= high)
}

test "it agrees with the floats, apart from their rounding" {
  study = whole_study(
    "mirror -900.5; gap 0.1..3e2; lens 75.25; gap 40; mirror flat; mirror 500; gap 12.5..60; mirror 200",
    each(1, 7),
  )
  for number in 0..study.grid.samples {
    setting = study.setting(number)
    found = nearest_float(half_trace(study.cavity, setting)) else panic("it's small")
    expect found.is_near(study.cavity.round_trip(setting).matrix.half_trace(), 1e-11)
  }
}

// This is the textbook's Gaussian beam, whose waist is on the flat mirror. Its Rayleigh range is
// √(900 × 100) = 300 mm, so w² is 300 λ / π there, and ten times that on the far mirror.
test "the beam spreads from the flat mirror, and runs through the far one's center of curvature" {
  study = whole_study("mirror flat tilt 0.5 offset 0.25; gap 900; mirror 1000", 1)
  (cavity, setting) = (study.cavity, study.setting(0))
  wavelength = Fraction { top: Integer.from_int(1064), bottom: Integer.from_int(1) }
  expect radius(cavity, setting, 0, wavelength)?.to_fixed(7) == "0.3187550"
  expect radius(cavity, setting, 2, wavelength)?.to_fixed(7) == "1.0079910"
  expect walk_off(cavity, setting, 0)?.to_fixed(7) == "0.2000000"
  expect walk_off(cavity, setting, 2)?.to_fixed(7) == "0.5000000"
}

test "walk-offs and radii are the model's" (_run: u32) {
  lines = draw_apertures(if Sim.below(3) > 0 { draw_cavity() } else { draw_extreme_cavity() })
  (study, nanometers) = (draw_study(lines), sim.one_of(wavelengths))
  wavelength = Numeral.parse(nanometers) else panic("it's a number")
  number = Sim.below(study.grid.samples)
  (cavity, setting) = (study.cavity, study.setting(number))
  for aperture in cavity.apertures {
    found = radius(cavity, setting, aperture.element, wavelength.exact).map(size => {
      distance = walk_off(cavity, setting, aperture.element) else panic("it's stable")
      [distance, size].map(part => model.lowest_terms(part.top, part.bottom))
    })

    expect (lines, number, found)
      == (lines, number, model.exact_spot(lines, study.grid, number, aperture.element, nanometers))
  }
}
