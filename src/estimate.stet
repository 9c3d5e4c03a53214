// Numbers that are only known to within the floats' rounding.
import ./fraction { Ratio }

// A number as the floats have it. The true one is within `error`, which may be infinite.
pub data Estimate { value: F64, error: F64 }

pub fn Estimate.unknown() -> Estimate { Estimate { value: 0.0, error: F64.infinity() } }

pub fn Estimate.least(self) -> F64 { @value - @error }

pub fn Estimate.most(self) -> F64 { @value + @error }

// Returns how far the two errors can move the product, apart from its own rounding.
pub fn Estimate.error_times(self, other: Estimate) -> F64 {
  @error * (other.value.abs() + other.error) + @value.abs() * other.error
}

// Takes a float that's been through at most 8 roundings, and the error that it has apart from that.
// This leaves room for the rounding of the error and of the ends, and for numbers that underflow.
pub fn Estimate.near(value: F64, error: F64 = 0.0) -> Estimate {
  Estimate { value, error: error + (value.abs() + error) * (8.0 * F64.epsilon()) + 1e-290 }
}

pub fn Estimate.plus(self, other: Estimate) -> Estimate {
  Estimate.near(@value + other.value, @error + other.error)
}

pub fn Estimate.minus(self, other: Estimate) -> Estimate {
  Estimate.near(@value - other.value, @error + other.error)
}

pub fn Estimate.times(self, other: Estimate) -> Estimate {
  Estimate.near(@value * other.value, @error_times(other))
}

pub fn Estimate.over(self, divisor: Estimate) -> Estimate {
  least_divisor = divisor.abs().least()
  if not (least_divisor > 0.0) { return Estimate.unknown() }

  quotient = @value / divisor.value
  Estimate.near(quotient, @error / least_divisor + quotient.abs() * (divisor.error / least_divisor))
}

pub fn Estimate.abs(self) -> Estimate { Estimate { ..self, value: @value.abs() } }

// The true number can't be negative.
pub fn Estimate.sqrt(self) -> Estimate {
  root = @value.sqrt()
  Estimate.near(root, min(@error / root, @error.sqrt()))
}

// Arithmetic that overflowed leaves an infinity, or something that isn't a number.
pub fn Estimate.or_unknown(self) -> Estimate {
  if @value.is_finite() and @error.is_finite() { self } else { Estimate.unknown() }
}

// The true number is from `least` to `most`. An end that isn't a number rules nothing out.
pub spec fn Estimate.holds(self, truth: Ratio) -> Bool {
  truth.bottom > 0 and is_at_most(@least(), truth) and is_at_least(@most(), truth)
}

pub spec fn is_at_most(float: F64, ratio: Ratio) -> Bool {
  opaque

  if float.is_finite() {
    units(float) * ratio.bottom <= ratio.top * units(1.0)
  } else {
    not (float > 0.0)
  }
}

pub spec fn is_at_least(float: F64, ratio: Ratio) -> Bool {
  opaque

  if float.is_finite() {
    units(float) * ratio.bottom >= ratio.top * units(1.0)
  } else {
    not (float < 0.0)
  }
}

// A finite float's exact value, as a multiple of the smallest float.
spec fn units(float: F64) -> Int {
  opaque

  size = units_of_bits(Int(float.bits() % (1 << 63)))
  if float < 0.0 { -size } else { size }
}

spec fn units_of_bits(bits: Int) -> Int {
  (exponent, fraction) = (bits / (1 << 52), bits % (1 << 52))
  if exponent <= 0 { fraction } else { ((1 << 52) + fraction) * (1 << (exponent - 1)) }
}

proof fn more_bits_are_more_units(fewer: Int, more: Int) {
  require 0 <= fewer < more

  claim 0 <= units_of_bits(fewer) < units_of_bits(more)
}

proof fn units_keep_order(low: F64, high: F64) {
  require low.is_finite(), high.is_finite()

  claim if low < high { units(low) < units(high) }
  claim if low == high { units(low) == units(high) }

  (first, second) = (Int(low.bits() % (1 << 63)), Int(high.bits() % (1 << 63)))
  if first < second { more_bits_are_more_units(first, second) }
  if second < first { more_bits_are_more_units(second, first) }
}

// Returns whether the true number is strictly between -1 and 1, or none if the estimate can't tell.
pub fn Estimate.is_proper(self) -> Bool? {
  if @least() > -1.0 and @most() < 1.0 { return true }
  if @least() >= 1.0 or @most() <= -1.0 { false } else { none }
}

// Returns whether the true number is less than the other's, or none if the estimates can't tell.
pub fn Estimate.is_below(self, other: Estimate) -> Bool? {
  if @most() < other.least() { true } else if other.most() <= @least() { false } else { none }
}

pub proof fn is_below_is_right(first: Estimate, lower: Ratio, second: Estimate, higher: Ratio) {
  require first.holds(lower), second.holds(higher)

  claim if first.is_below(second) is some(answer) { answer == higher.exceeds(lower) }

  order_is_right(lower, first.most(), second.least(), higher)
  order_is_right(higher, second.most(), first.least(), lower)
}

pub proof fn is_proper_is_right(estimate: Estimate, truth: Ratio) {
  require estimate.holds(truth)

  claim if estimate.is_proper() is some(answer) {
    answer == (-truth.bottom < truth.top < truth.bottom)
  }

  prove units(-1.0) == -units(1.0)

  if estimate.least().is_finite() {
    units_keep_order(-1.0, estimate.least())
    units_keep_order(1.0, estimate.least())
  }

  if estimate.most().is_finite() {
    units_keep_order(estimate.most(), -1.0)
    units_keep_order(estimate.most(), 1.0)
  }
}

// Numbers that floats keep apart are in the same order as those floats.
pub proof fn order_is_right(lower: Ratio, most: F64, least: F64, higher: Ratio) {
  require lower.bottom > 0, higher.bottom > 0, is_at_least(most, lower), is_at_most(least, higher)

  claim if most <= least { not lower.exceeds(higher) }
  claim if most < least { higher.exceeds(lower) }

  units_keep_order(0.0, 1.0)
  if most <= least { units_keep_order(most, least) }
}
