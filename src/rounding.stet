// Bounds how far rounding can have moved a round-trip matrix.
//
// Each element adds to an entry an error of at most 10 epsilons of that entry's peak, counting the
// rounding of the element's own numbers. The error is then carried along by the whole product times
// the inverse of the part so far. Every determinant is 1, so that inverse has the part's own
// entries in other places, and the peaks bound it too. Multiplied out, it leaves an entry off by at
// most 3 (AD + BC) times what was added, where A to D are the peaks.
import ./estimate { Estimate }
import ./optics { Matrix }

// This leaves room above the 10 epsilons for second-order errors, and for the roundings that
// follow.
const error_per_element = 16.0 * F64.epsilon()

// A peak counts as at least this, so that the bounds also cover numbers that underflow.
pub const least_peak = 1e-100

// A product of `count` matrices. `a` to `d` are the largest sizes that its entries have had.
pub type Product { matrix: Matrix, count: F64, a: F64, b: F64, c: F64, d: F64 }

pub fn Product.new(first: Matrix) -> Product {
  Product {
    matrix: optics.identity(),
    count: 0.0,
    a: 1.0,
    b: least_peak,
    c: least_peak,
    d: 1.0,
  }.reaching(first)
}

pub inline fn Product.then(self, next: Matrix) -> Product { @reaching(@matrix.then(next)) }

fn Product.reaching(self, matrix: Matrix) -> Product {
  Product {
    matrix,
    count: @count + 1.0,
    a: peak(@a, matrix.by_position.position),
    b: peak(@b, matrix.by_angle.position),
    c: peak(@c, matrix.by_position.angle),
    d: peak(@d, matrix.by_angle.angle),
  }
}

fn peak(so_far: F64, entry: F64) -> F64 {
  if so_far > entry.abs() { so_far } else { entry.abs() }
}

fn Product.growth(self) -> F64 { @a * @d + @b * @c }

// Returns the share of its peak by which an entry may be off, or none if that's too much to go by.
fn Product.share(self) -> F64? {
  share = 3.0 * @growth() * @count * error_per_element
  if share < 0.01 { share } else { none }
}

// The entries of an augmented matrix, named as in optics.stet.
pub data Entries { a: Estimate, b: Estimate, c: Estimate, d: Estimate, e: Estimate, f: Estimate }

// `turning` is as in `and_back`. Between any two elements, B is at most twice the peaks' AB, and D
// is at most their AD + BC. Those carry each turn into E and F.
pub fn Product.entries(self, turning: F64) -> Entries {
  share = @share() else F64.infinity()
  Matrix { by_position, by_angle, by_misalignment } = @matrix
  Entries {
    a: Estimate { value: by_position.position, error: share * @a },
    b: Estimate { value: by_angle.position, error: share * @b },
    c: Estimate { value: by_position.angle, error: share * @c },
    d: Estimate { value: by_angle.angle, error: share * @d },
    e: Estimate { value: by_misalignment.position, error: share * (2.0 * @a * @b * turning) },
    f: Estimate { value: by_misalignment.angle, error: share * (@growth() * turning) },
  }
}

// Each entry of `matrix` is within the same entry of `error` of the truth. That's none if the
// rounding may be as large as the entries.
pub data Rounded { matrix: Matrix, error: Matrix? }

// Takes the product as the way out, and returns the round trip. `turning` is at least the sum of
// the sizes of the angles in its elements' extra columns, and of the terms that make them up.
pub fn Product.and_back(self, turning: F64) -> Rounded {
  peaks = optics.augmented(@a, @b, @c, @d, f: @growth() * turning)

  // The round trip multiplies entries in pairs, which doubles the share that they may be off.
  error = @share().map(share => peaks.and_back() * (2.0 * share))
  Rounded { matrix: @matrix.and_back(), error }
}

pub fn Rounded.half_trace(self) -> Estimate {
  Estimate { value: @matrix.half_trace(), error: @error?.half_trace() else F64.infinity() }
}

// Returns the size of the beam's position. The terms follow those of `Matrix.beam_position`, which
// says nothing if the half-trace may be 1, or if the floats overflow.
pub fn Rounded.drift(self) -> Estimate {
  claim result.value.is_finite()

  error = @error else return Estimate.unknown()
  least_divisor = 2.0 * (1.0 - @matrix.half_trace() - error.half_trace())
  if not (least_divisor > 0.0) { return Estimate.unknown() }

  drift = @matrix.beam_position().abs()
  b = Estimate { value: @matrix.by_angle.position, error: error.by_angle.position }
  one_minus_d = Estimate { value: 1.0 - @matrix.by_angle.angle, error: error.by_angle.angle }
  e = Estimate { value: @matrix.by_misalignment.position, error: error.by_misalignment.position }
  f = Estimate { value: @matrix.by_misalignment.angle, error: error.by_misalignment.angle }
  in_dividend = one_minus_d.error_times(e) + b.error_times(f)
  bound = (in_dividend + drift * 2.0 * error.half_trace()) / least_divisor
  if not drift.is_finite() or not bound.is_finite() { return Estimate.unknown() }
  Estimate { value: drift, error: bound }
}
