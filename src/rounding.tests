import ./exact
import ./helpers { draw_cavity, draw_study, whole_study }

test "the true half-trace is within the bound" (_run: u32) {
  study = draw_study(draw_cavity())
  for number in 0..study.grid.samples {
    setting = study.setting(number)
    trip = study.cavity.round_trip(setting)
    truth = exact.half_trace(study.cavity, setting).to_float() else panic("it's small")
    expect (truth - trip.matrix.half_trace()).abs() <= trip.half_trace().error
  }
}

test "the true drift is within the bound" (_run: u32) {
  study = draw_study(draw_cavity())
  for number in 0..study.grid.samples {
    :stable(estimate) = study.measure(number) else continue
    truth = study.exact_drift(number).to_float() else panic("it's small")
    expect estimate.least() <= truth <= estimate.most()
  }
}

test "what the proofs suppose about rounding is true" (_run: u32) {
  study = draw_study(draw_cavity())
  claim every number in 0..study.grid.samples { study.bounds_hold(number) }
}

// A loose bound would be right, but would send every sample to the slow exact arithmetic.
test "the bounds stay small in a long cavity" {
  study = whole_study("mirror flat; {"gap 100; lens 90 offset 0.1; ".repeat(200)}mirror flat", 1)
  expect study.cavity.round_trip(study.setting(0)).half_trace().error < 1e-9
  expect study.measure(0) is :stable(estimate) and estimate.error < 1e-6
}
