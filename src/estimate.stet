// A number as the floats have it. The true one is within `error`, which may be infinite.
pub data Estimate { value: F64, error: F64 }

pub fn Estimate.unknown() -> Estimate { Estimate { value: 0.0, error: F64.infinity() } }

pub fn Estimate.least(self) -> F64 { @value - @error }

pub fn Estimate.most(self) -> F64 { @value + @error }

// Returns how far the two errors can move the product, apart from its own rounding.
pub fn Estimate.error_times(self, other: Estimate) -> F64 {
  @error * (other.value.abs() + other.error) + @value.abs() * other.error
}
