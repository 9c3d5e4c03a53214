// Decides whether one sample is stable, and how far its beam drifts.
import ./cavity { Cavity }
import ./estimate { Estimate }
import ./exact
import ./fraction { Fraction }
import ./grid { Grid, Setting }

// A cavity, and the grid over its ranges.
pub data Study { cavity: Cavity, grid: Grid } where grid.ranges == cavity.ranges.size

// A sample has `overflowed` if its numbers are too large for floats, so that nothing can be said
// about it.
pub type Outcome = stable(drift: Estimate) | unstable | overflowed

pub fn Study.setting(self, number: Int) -> Setting { @grid.setting(number) }

pub fn Study.measure(self, number: Int) -> Outcome {
  // A drift that wasn't a number would never be found to be the worst, or would hide the worst.
  claim if result is :stable(drift) { drift.value.is_finite() }

  setting = @setting(number)
  trip = @cavity.round_trip(setting)
  half_trace = trip.half_trace()
  if not half_trace.value.is_finite() { return :overflowed }
  if not is_stable(@cavity, setting, half_trace) { return :unstable }

  drift = trip.drift()
  if drift.value.is_finite() { :stable(drift) } else { :overflowed }
}

// The sample has to be stable.
pub fn Study.exact_drift(self, number: Int) -> Fraction { exact.drift(@cavity, @setting(number)) }

// Each way of telling is slower than the one before. Round numbers often put a cavity right on the
// edge of stability, where only the last can tell.
fn is_stable(cavity: Cavity, setting: Setting, half_trace: Estimate) -> Bool {
  verdict(half_trace)
    else cavity.slopes(setting).is_stable()
    else exact.half_trace(cavity, setting).is_proper()
}

// Returns whether a cavity is stable, or none if the estimate can't tell.
fn verdict(half_trace: Estimate) -> Bool? {
  if half_trace.least() > -1.0 and half_trace.most() < 1.0 { return true }
  if half_trace.least() >= 1.0 or half_trace.most() <= -1.0 { false } else { none }
}
