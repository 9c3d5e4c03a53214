import ./helpers { nearest_float, whole_study }

fn tilts(range: Str, size: Int) -> List<F64> {
  study = whole_study("mirror flat tilt {range}; mirror flat", size)
  List.filled_by(size, step => {
    nearest_float(value(:swept(0), study.cavity, study.setting(step))) else panic("it's small")
  })
}

test "a range's steps are evenly spaced, and a single step is in the middle" {
  expect tilts("-1..3", 5) == [-1.0, 0.0, 1.0, 2.0, 3.0]
  expect tilts("-1..3", 1) == [1.0]
}

test "rounding carries no step past the ends of a narrow range" {
  (low, high) = each((49.0, 49.000000000000007), (-0.30000000000000004, -0.3))
  expect tilts("{low}..{high}", 101).all(tilt => low <= tilt <= high)
}

test "it agrees with the floats, apart from their rounding" {
  study = whole_study(
    "mirror -900.5; gap 0.1..3e2; lens 75.25; gap 40; mirror flat; mirror 500; gap 12.5..60; mirror 200",
    each(1, 7),
  )
  for number in 0..study.grid.samples {
    setting = study.setting(number)
    found = nearest_float(half_trace(study.cavity, setting)) else panic("it's small")
    expect found.is_near(study.cavity.round_trip(setting).matrix.half_trace(), 1e-11)
  }
}
