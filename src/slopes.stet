// A second way to judge stability in floats. The bound in rounding.stet grows faster than the rays
// do, so it says nothing about a cavity that's far from stable.
//
// The way out has a determinant AD - BC of 1, and the round trip's half-trace is AD + BC. That's
// between -1 and 1 exactly when AD and BC differ in sign, and so when just one of the rays (A, C)
// and (B, D) is heading for the axis. Their sizes don't matter, and their slopes keep their
// precision however much the rays grow.
import ./estimate { Estimate }
import ./rounding { least_peak }

// A length or a power is off by at most 3 epsilons, and using it rounds by 1. This leaves room for
// the rounding of the errors themselves.
const rounding_share = 8.0 * F64.epsilon()

const largest_ray = 1e100

// Some multiple of the true ray is within these errors.
data Slope { position: Estimate, angle: Estimate }

// Returns none if the ray may be on the axis, or parallel to it.
fn Slope.is_converging(self) -> Bool? { (try is_positive(@position)) != (try is_positive(@angle)) }

// Scales a growing ray back before it overflows, which doesn't change its slope.
inline fn Slope.keep_in_range(edit self) {
  if @position.value.abs() + @angle.value.abs() > largest_ray {
    self = Slope { position: shrunk(@position), angle: shrunk(@angle) }
  }
}

fn shrunk(number: Estimate) -> Estimate {
  value = number.value / largest_ray
  Estimate { value, error: number.error / largest_ray + rounding_of(value) }
}

fn is_positive(number: Estimate) -> Bool? {
  if number.least() > 0.0 { true } else if number.most() < 0.0 { false } else { none }
}

// One ray starts parallel to the axis, and the other starts on it.
pub type Slopes { parallel: Slope, axial: Slope }

pub fn Slopes.new() -> Slopes {
  (zero, one) = (Estimate { value: 0.0, error: 0.0 }, Estimate { value: 1.0, error: 0.0 })
  Slopes {
    parallel: Slope { position: one, angle: zero },
    axial: Slope { position: zero, angle: one },
  }
}

pub inline fn Slopes.cross(edit self, length: F64) {
  shear(edit @parallel.position, edit @parallel.angle, length)
  shear(edit @axial.position, edit @axial.angle, length)
}

pub inline fn Slopes.focus(edit self, power: F64) {
  shear(edit @parallel.angle, edit @parallel.position, -power)
  shear(edit @axial.angle, edit @axial.position, -power)
  @parallel.keep_in_range()
  @axial.keep_in_range()
}

// Takes the rays at the end of the way out. Returns none if they're too close to call.
pub fn Slopes.is_stable(self) -> Bool? {
  (try @parallel.is_converging()) != (try @axial.is_converging())
}

// Adds `factor` times `source` to `target`.
inline fn shear(edit target: Estimate, edit source: Estimate, factor: F64) {
  // Scaling the true ray makes `source` exact, so that `factor` can't magnify its error.
  if source.error * 1024.0 < source.value.abs() {
    scaling = source.error / (source.value.abs() - source.error)
    target.error += (target.value.abs() + target.error) * scaling
    source.error = 0.0
  }

  rounded = Estimate { value: factor, error: rounding_of(factor) }
  target.error += rounded.error_times(source) + rounding_of(target.value)
  target.value += factor * source.value
}

fn rounding_of(value: F64) -> F64 { value.abs() * rounding_share + least_peak }
