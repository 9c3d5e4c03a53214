// Decides whether one sample is stable, and how far its beam drifts.
import ./cavity { Cavity, Setting }
import ./exact
import ./fraction { Fraction }
import ./grid { Grid }
import ./rounding { Rounded }

// A cavity, and the grid over its ranges.
pub data Study { cavity: Cavity, grid: Grid } where grid.ranges == cavity.ranges.size

// A drift in millimeters, as the floats have it. The true one is within `error`, which may be
// infinite.
pub data Estimate { drift: F64, error: F64 }

pub fn Estimate.least(self) -> F64 { @drift - @error }

pub fn Estimate.most(self) -> F64 { @drift + @error }

// A sample has `overflowed` if its numbers are too large for floats, so that nothing can be said
// about it.
pub type Outcome = stable(Estimate) | unstable | overflowed

pub fn Study.setting(self, number: Int) -> Setting {
  Setting { steps: @grid.steps(number), size: @grid.size }
}

pub fn Study.measure(self, number: Int) -> Outcome {
  setting = @setting(number)
  trip = @cavity.round_trip(setting)
  estimate = trip.matrix.half_trace()
  if not is_near_edge(estimate, trip.half_trace_error()) { return judge(trip, estimate) }

  judge(trip, exact.half_trace(@cavity, setting) else return :overflowed)
}

// The sample has to be stable.
pub fn Study.exact_drift(self, number: Int) -> Fraction { exact.drift(@cavity, @setting(number)) }

// Round numbers often put a cavity right on the edge of stability, where the floats' rounding would
// decide the verdict. In a very unstable cavity the rays grow so fast that `error` is of no use, so
// a half-trace of 1,000 or more is taken at its word.
fn is_near_edge(half_trace: F64, error: F64) -> Bool {
  half_trace.abs() < 1000.0 and (half_trace.abs() - 1.0).abs() <= error
}

fn judge(trip: Rounded, half_trace: F64) -> Outcome {
  claim if result is :stable(_) { -1.0 < half_trace < 1.0 }
  claim if result is :unstable { half_trace <= -1.0 or half_trace >= 1.0 }
  claim if result is :overflowed {
    not half_trace.is_finite() or not trip.matrix.beam_position(half_trace).is_finite()
  }

  // A drift that wasn't a number would never be found to be the worst, or would hide the worst.
  claim if result is :stable(estimate) {
    estimate.drift.is_finite() and estimate.drift == trip.matrix.beam_position(half_trace).abs()
  }

  if not half_trace.is_finite() { return :overflowed }
  if half_trace.abs() >= 1.0 { return :unstable }

  drift = trip.matrix.beam_position(half_trace).abs()
  if not drift.is_finite() { return :overflowed }

  :stable(Estimate { drift, error: trip.drift_error(half_trace, drift) })
}
