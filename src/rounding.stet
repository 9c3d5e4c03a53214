// Bounds how far rounding can have moved a round-trip matrix.
//
// Each element adds to an entry an error of at most 10 epsilons of that entry's peak, counting the
// rounding of the element's own numbers. The error is then carried along by the whole product times
// the inverse of the part so far. Every determinant is 1, so that inverse has the part's own
// entries in other places, and the peaks bound it too. Multiplied out, it leaves an entry off by at
// most 3 (AD + BC) times what was added, where A to D are the peaks.
import ./optics { Matrix }

// This leaves room above the 10 epsilons for second-order errors, and for the roundings that
// follow.
const error_per_element = 16.0 * F64.epsilon()

// A peak counts as at least this, so that the bounds also cover numbers that underflow.
const least_peak = 1e-100

// A product of `count` matrices. `a` to `d` are the largest sizes that its entries have had.
pub type Product {
  matrix: Matrix = optics.identity(),
  count: F64 = 0.0,
  a: F64 = 1.0,
  b: F64 = least_peak,
  c: F64 = least_peak,
  d: F64 = 1.0,
}

pub fn Product.new() -> Product { Product {} }

pub fn Product.then(self, next: Matrix) -> Product {
  matrix = @matrix.then(next)
  Product {
    matrix,
    count: @count + 1.0,
    a: peak(@a, matrix.by_position.position),
    b: peak(@b, matrix.by_angle.position),
    c: peak(@c, matrix.by_position.angle),
    d: peak(@d, matrix.by_angle.angle),
  }
}

fn peak(so_far: F64, entry: F64) -> F64 {
  if so_far > entry.abs() { so_far } else { entry.abs() }
}

// Each entry of `matrix` is within the same entry of `error` of the truth. That's none if the
// rounding may be as large as the entries.
pub data Rounded { matrix: Matrix, error: Matrix? }

// Takes the product as the way out, and returns the round trip.
pub fn Product.and_back(self) -> Rounded {
  growth = @a * @d + @b * @c
  share = 3.0 * growth * @count * error_per_element
  peaks = optics.augmented(@a, @b, @c, @d)

  // The round trip multiplies entries in pairs, which doubles the share that they may be off.
  error = if share < 0.01 { some(peaks.and_back() * (2.0 * share)) } else { none }
  Rounded { matrix: @matrix.and_back(), error }
}

// Returns the most that the half-trace can be off, which may be infinite.
pub fn Rounded.half_trace_error(self) -> F64 { @error?.half_trace() else F64.infinity() }
