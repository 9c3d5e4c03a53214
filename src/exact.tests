import ./helpers { whole_study }

test "it agrees with the floats, apart from their rounding" {
  study = whole_study(
    "mirror -900.5; gap 0.1..3e2; lens 75.25; gap 40; mirror flat; mirror 500; gap 12.5..60; mirror 200",
    each(1, 7),
  )
  for number in 0..study.grid.samples {
    setting = study.setting(number)
    found = half_trace(study.cavity, setting).to_float() else panic("it's small")
    expect found.is_near(study.cavity.round_trip(setting).matrix.half_trace(), 1e-11)
  }
}
