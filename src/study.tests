import ./helpers { whole_study }

fn outcomes(lines: Str, size: Int = 1) -> List<Outcome> {
  study = whole_study(lines, size)
  List.filled_by(study.grid.samples, number => study.measure(number))
}

test "a half-trace of exactly 1 or -1 is unstable" {
  // The half-traces are 1, -0.5, -1, -0.5 and 1.
  expect outcomes("mirror 128; gap 0..256; mirror 128", 5)
    == [:unstable, :stable(0.0), :unstable, :stable(0.0), :unstable]
  expect outcomes("mirror flat; gap 100; mirror flat") == [:unstable]
}

test "a half-trace beyond 1 or -1 is unstable" {
  expect outcomes("mirror -128; gap 64; mirror flat") == [:unstable]
  expect outcomes("mirror 128; gap 192; mirror flat") == [:unstable]
}

test "drift is a distance, to either side" {
  expect outcomes("mirror flat; gap 32; mirror 128 offset -2..1", 4)
    == [:stable(2.0), :stable(1.0), :stable(0.0), :stable(1.0)]
}

test "numbers that overflow get no verdict" {
  expect outcomes("mirror 1e-300; gap 1e300; mirror 1e-300") == [:overflowed]
  expect outcomes("mirror flat; gap 1e10; mirror 2e10 tilt 1e308") == [:overflowed]
}
