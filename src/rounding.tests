import big { Integer }
import sim
import ./exact
import ./fraction { Fraction }
import ./helpers {
  draw_apertures, draw_cavity, draw_extreme_cavity, draw_study, draw_wavelength, nearest_float,
  whole_study,
}
import ./model
import ./study { Study }

test "the true half-trace is within the bound" (_run: u32) {
  study = draw_study(draw_cavity())
  for number in 0..study.grid.samples {
    setting = study.setting(number)
    trip = study.cavity.round_trip(setting)
    truth = nearest_float(exact.half_trace(study.cavity, setting)) else panic("it's small")
    expect (truth - trip.matrix.half_trace()).abs() <= trip.half_trace().error
  }
}

test "the true drift is within the bound" (_run: u32) {
  study = draw_study(draw_cavity())
  for number in 0..study.grid.samples {
    :stable(estimate) = study.measure(number) else continue
    truth = nearest_float(study.exact_distance(:drift, number)) else panic("it's small")
    expect estimate.least() <= truth <= estimate.most()
  }
}

test "what the proofs suppose about rounding is true" (_run: u32) {
  study = draw_study(draw_cavity())
  claim every number in 0..study.grid.samples { study.bounds_hold(number) }
}

test "the bounds hold at apertures" (_run: u32) {
  study = draw_study(draw_apertures(draw_cavity()), draw_wavelength())
  claim every number in 0..study.grid.samples { study.bounds_hold(number) }
}

// What's left is then all rounding, so the bound has to go by the sizes of the terms that canceled.
test "the bounds hold when misalignments cancel, on either side of the axis" {
  (tilt, offset) = each(("-0.7..0", "-0.21..0"), ("0..0.7", "0..0.21"), ("-0.7", "-0.21"))
  lines = each(
    "mirror -300 tilt {tilt} offset {offset}; gap 25.4; mirror 200",
    "mirror 200; gap 25.4; mirror -300 tilt {tilt} offset {offset}; gap 10; mirror 200",
    "mirror flat; lens -300 offset {offset}; lens 1000 offset {tilt}; gap 10; mirror 200",
  )
  study = whole_study(lines, 8)
  claim every number in 0..study.grid.samples {
    study.is_stable(number) and study.bounds_hold(number)
  }
}

test "the bounds hold at apertures when misalignments cancel" {
  (tilt, offset) = each(("-0.7..0", "-0.21..0"), ("0..0.7", "0..0.21"), ("-0.7", "-0.21"))
  lines = each(
    "mirror 200; gap 25.4; mirror -300 tilt {tilt} offset {offset}; gap 10; mirror 200 aperture 1",
    "mirror flat; lens -300 offset {offset}; lens 1000 offset {tilt}; gap 10; iris 1; mirror 200",
    "mirror flat aperture 1 offset {offset}; gap 10; mirror 300 tilt {tilt}",
    "mirror flat; gap 10; iris 1 offset -0.3..0.4; mirror 300",
  )
  study = whole_study(lines, 8)
  claim every number in 0..study.grid.samples {
    study.is_stable(number) and study.bounds_hold(number)
  }
}

fn is_above(study: Study, number: Int, level: Int) -> Bool {
  exact.half_trace(study.cavity, study.setting(number))
    .is_above(Fraction { top: Integer.from_int(level), bottom: Integer.from_int(1) })
}

// Looks for a sample after which the half-trace crosses `level`, in a study that has one range.
fn find_crossing(study: Study, level: Int) -> Int? {
  at_first = is_above(study, 0, level)
  tried = List.filled_by(62, halvings => (study.grid.samples - 1) >> halvings)
  var low = 0, high = try tried.first_where(number => is_above(study, number, level) != at_first)
  while high - low > 1 {
    middle = low + (high - low) / 2
    if is_above(study, middle, level) == at_first { low = middle } else { high = middle }
  }

  low
}

// The steps are finer than floats, and the samples close in on an edge of stability, or on the
// middle of a stable stretch, however narrow that is.
fn hard_samples(study: Study) -> List<Int> {
  center = find_crossing(study, sim.one_of([-1, 0, 1])) else Sim.below(study.grid.samples)
  distances = [0, 1, 1 << Sim.below(12), 1 << Sim.below(30), 1 << Sim.below(62)]
  distances
    .flat_map(distance => [center - distance, center + 1 + distance])
    .filter(number => 0 <= number < study.grid.samples)
}

test "the bounds hold in extreme cavities, and close to the edge" (_run: u32) {
  study = whole_study(draw_extreme_cavity(), (1 << 62) - 1)
  numbers = hard_samples(study)
  claim every number in numbers { study.bounds_hold(number) }
}

test "the bounds hold at the apertures of extreme cavities, and close to the edge" (_run: u32) {
  study = whole_study(draw_apertures(draw_extreme_cavity()), (1 << 62) - 1, draw_wavelength())
  numbers = hard_samples(study)
  claim every number in numbers { study.bounds_hold(number) }
}

test "extreme cavities get the model's verdicts and drifts" (_run: u32) {
  lines = draw_extreme_cavity()
  study = whole_study(lines, (1 << 62) - 1)
  for number in hard_samples(study) {
    drift = match study.measure(number) {
      :stable(_) => some(study.exact_distance(:drift, number))
      :unstable => none
    }

    expect (lines, number, drift.map(found => model.lowest_terms(found.top, found.bottom)))
      == (lines, number, model.exact_drift(lines, study.grid, number))
  }
}

// A loose bound would be right, but would send every sample to the slow exact arithmetic.
test "the bounds stay small in a long cavity" {
  study = whole_study("mirror flat; {"gap 100; lens 90 offset 0.1; ".repeat(200)}mirror flat", 1)
  expect study.cavity.round_trip(study.setting(0)).half_trace().error < 1e-9
  expect study.measure(0) is :stable(estimate) and estimate.error < 1e-6
}
