import ./helpers { whole_study }

type Verdict = stable(drift: F64) | unstable

fn outcomes(lines: Str, size: Int = 1) -> List<Verdict> {
  study = whole_study(lines, size)
  List.filled_by(study.grid.samples, number => match study.measure(number) {
    :stable(estimate) => Verdict.stable(estimate.value)
    :unstable => :unstable
  })
}

test "a half-trace of exactly 1 or -1 is unstable" {
  // The half-traces are 1, -0.5, -1, -0.5 and 1.
  expect outcomes("mirror 128; gap 0..256; mirror 128", 5)
    == [:unstable, :stable(0.0), :unstable, :stable(0.0), :unstable]
  expect outcomes("mirror flat; gap 100; mirror flat") == [:unstable]
}

test "rounding doesn't make a cavity on the edge stable" {
  (near, far) = (each(30, 49, 70, 150, 508), each(30, 49, 70, 150, 762))
  length = each(near, far, near + far)
  unit = each("", "e-1", "e-3")
  expect outcomes("mirror {near}{unit} tilt 1; gap {length}{unit}; mirror {far}{unit}")
    == [:unstable]
}

test "a tight focus doesn't let rounding make a cavity on the edge stable" {
  // The far mirror's center of curvature is at the lens's focus, so the half-trace is 1.
  expect outcomes("mirror flat tilt 1; gap 3000; lens 0.7; gap 7000.7; mirror 7000") == [:unstable]
}

test "a stable cavity is stable, though the floats put its half-trace beyond a million" {
  lines = "mirror flat; gap 3000; lens 7e-8; gap 7000.000000070000000001; mirror 7000"
  study = whole_study(lines, 1)
  expect study.cavity.round_trip(study.setting(0)).half_trace().value < -1e6
  expect outcomes(lines) == [:stable(0.0)]
}

test "a long cavity that's far from stable needs no exact arithmetic" {
  // The last has rays that are exactly parallel to the axis, or that cross it at a lens.
  (cell, count) = each(
    ("gap 10; lens 0.7; ", 100),
    ("gap 10; lens -300; ", 100),
    ("gap 10; lens 2.499; ", 2000),
    ("gap 50; lens 5; ", 2000),
    ("gap 10; lens 10; gap 10; lens 0.1; ", 30),
  )
  study = whole_study("mirror flat; {cell.repeat(count)}gap 3; mirror 70", 1)
  expect study.cavity.round_trip(study.setting(0)).half_trace().is_proper() is none
  expect study.cavity.slopes(study.setting(0)).is_stable() == false
}

test "a step that lands on the edge is unstable, and its neighbors aren't" {
  expect outcomes("mirror 0.7; gap 0.1..1.9; mirror 0.7", 19).map(outcome => outcome is :stable(_))
    == List.filled_by(19, step => step != 6 and step < 13)
}

test "a cavity just inside the edge is stable" {
  expect outcomes("mirror 49; gap 97.99999999999; mirror 49") == [:stable(0.0)]
  expect outcomes("mirror 49; gap 98.00000000001; mirror 49") == [:unstable]
}

test "a half-trace that only rounds to 1 or -1 is stable" {
  expect outcomes("mirror 100; gap 100.0000001; mirror 100") == [:stable(0.0)]
  expect outcomes("mirror flat; gap 1e-18; mirror 100") == [:stable(0.0)]
  expect outcomes("mirror 49; gap 97.99999999999999999999; mirror 49") == [:stable(0.0)]
  expect outcomes("mirror 49; gap 98.00000000000000000001; mirror 49") == [:unstable]
}

test "a half-trace beyond 1 or -1 is unstable" {
  expect outcomes("mirror -128; gap 64; mirror flat") == [:unstable]
  expect outcomes("mirror 128; gap 192; mirror flat") == [:unstable]
}

test "drift is a distance, to either side" {
  expect outcomes("mirror flat; gap 32; mirror 128 offset -2..1", 4)
    == [:stable(2.0), :stable(1.0), :stable(0.0), :stable(1.0)]
}

test "numbers that overflow get a verdict too" {
  expect outcomes("mirror 1e-300; gap 1e300; mirror 1e-300") == [:unstable]
  expect outcomes("mirror flat; gap 1e10; mirror 2e10 tilt 1e308") is [:stable(_)]
}
