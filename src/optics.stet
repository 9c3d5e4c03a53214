// Paraxial ray optics in one transverse plane. Lengths are in millimeters, and angles in radians.
//
// A position is measured from the design axis, toward the same side whichever way the ray is going.
// So an element has the same matrix on the way out and on the way back.

// `misalignment` weighs a matrix's extra column. It's 1 in a real ray, and 0 in the difference
// between two rays, which no tilt or offset can change.
pub data Ray { position: F64, angle: F64, misalignment: F64 }

pub Ray is vector

// An augmented ray matrix, kept as its three columns:
//
//     | A  B  E |
//     | C  D  F |
//     | 0  0  1 |
pub data Matrix { by_position: Ray, by_angle: Ray, by_misalignment: Ray }

pub Matrix is vector

pub fn augmented(a: F64 = 1.0, b: F64 = 0.0, c: F64 = 0.0, d: F64 = 1.0, f: F64 = 0.0) -> Matrix {
  Matrix {
    by_position: Ray { position: a, angle: c, misalignment: 0.0 },
    by_angle: Ray { position: b, angle: d, misalignment: 0.0 },
    by_misalignment: Ray { position: 0.0, angle: f, misalignment: 1.0 },
  }
}

pub fn identity() -> Matrix { augmented() }

pub fn gap(length: F64) -> Matrix { augmented(b: length) }

// To first order, tilting a thin lens does nothing.
pub fn lens(focal_length: F64, offset: F64) -> Matrix {
  augmented(c: -1.0 / focal_length, f: offset / focal_length)
}

// A flat mirror has no radius, and a concave one has a positive radius. A positive tilt turns the
// reflected ray toward positive positions.
pub fn mirror(radius: F64?, tilt: F64, offset: F64) -> Matrix {
  power = if radius is some(curved) { 2.0 / curved } else { 0.0 }
  augmented(c: -power, f: 2.0 * tilt + power * offset)
}

pub fn Matrix.apply(self, ray: Ray) -> Ray { @aligned(ray) + @by_misalignment * ray.misalignment }

// Leaves out the extra column, which does nothing to a ray whose `misalignment` is 0.
fn Matrix.aligned(self, ray: Ray) -> Ray { @by_position * ray.position + @by_angle * ray.angle }

// Returns the matrix for passing through this one and then `next`.
pub fn Matrix.then(self, next: Matrix) -> Matrix {
  Matrix {
    by_position: next.aligned(@by_position),
    by_angle: next.aligned(@by_angle),
    by_misalignment: next.apply(@by_misalignment),
  }
}

// Takes a mirror's matrix, and returns one that turns a ray half as much.
pub fn Matrix.half(self) -> Matrix {
  augmented(c: @by_position.angle / 2.0, f: @by_misalignment.angle / 2.0)
}

// Returns the matrix for passing through some elements, and then through them in the opposite
// order.
pub fn Matrix.and_back(self) -> Matrix {
  (a, b) = (@by_position.position, @by_angle.position)
  (c, d) = (@by_position.angle, @by_angle.angle)
  f = @by_misalignment.angle
  Matrix {
    by_position: Ray { position: a * d + b * c, angle: 2.0 * a * c, misalignment: 0.0 },
    by_angle: Ray { position: 2.0 * b * d, angle: a * d + b * c, misalignment: 0.0 },
    by_misalignment: Ray { position: 2.0 * b * f, angle: 2.0 * a * f, misalignment: 1.0 },
  }
}

pub fn Matrix.half_trace(self) -> F64 { (@by_position.position + @by_angle.angle) / 2.0 }

// Returns the position of the one ray that this matrix maps to itself, which is where the beam
// settles. The determinant is 1, so that of I - M is 2 - A - D.
pub fn Matrix.beam_position(self) -> F64 {
  (b, d) = (@by_angle.position, @by_angle.angle)
  (e, f) = (@by_misalignment.position, @by_misalignment.angle)
  ((1.0 - d) * e + b * f) / (2.0 * (1.0 - @half_trace()))
}
