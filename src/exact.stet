// Works out a half-trace with whole numbers of any size, from the decimals that the user wrote.
import big { Integer }
import ./cavity { Amount, Cavity, Optic, Setting }
import ./fraction { Fraction }

// A ray matrix without its extra column. Each entry stands for itself divided by `scale`.
data Scaled { a: Integer, b: Integer, c: Integer, d: Integer, scale: Integer }

// Returns the float that's nearest to the true half-trace, or none if that's too large for a float.
pub fn half_trace(cavity: Cavity, setting: Setting) -> F64? {
  matrices = cavity.elements.map(element => matrix(element.optic, cavity, setting))
  var trip = matrices[1]
  for next in matrices[2..] { trip = trip.then(next) }
  for next in reverse matrices[..matrices.size - 1] { trip = trip.then(next) }
  trip.a.add(trip.d).divide_to_float(trip.scale.mul_int(2))
}

fn matrix(optic: Optic, cavity: Cavity, setting: Setting) -> Scaled {
  (zero, one) = (Integer.from_int(0), Integer.from_int(1))
  match optic {
    :mirror(none) => Scaled { a: one, b: zero, c: zero, d: one, scale: one }
    :mirror(some(radius)) => focusing(2, radius.exact)
    :lens(focal_length) => focusing(1, focal_length.exact)
    :gap(amount) => {
      Fraction { top, bottom } = value(amount, cavity, setting)
      Scaled { a: bottom, b: top, c: zero, d: bottom, scale: bottom }
    }
  }
}

// Returns the matrix of an element whose power is `strength` divided by `length`.
fn focusing(strength: Int, length: Fraction) -> Scaled {
  Fraction { top, bottom } = length
  Scaled { a: top, b: Integer.from_int(0), c: bottom.mul_int(-strength), d: top, scale: top }
}

fn Scaled.then(self, next: Scaled) -> Scaled {
  Scaled {
    a: next.a.mul(@a).add(next.b.mul(@c)),
    b: next.a.mul(@b).add(next.b.mul(@d)),
    c: next.c.mul(@a).add(next.d.mul(@c)),
    d: next.c.mul(@b).add(next.d.mul(@d)),
    scale: next.scale.mul(@scale),
  }
}

fn value(amount: Amount, cavity: Cavity, setting: Setting) -> Fraction {
  match amount {
    :fixed(number) => number.exact
    :swept(range) => {
      (low, high) = (cavity.ranges[range].low.exact, cavity.ranges[range].high.exact)
      (of_low, of_high) = setting.weights(range)
      Fraction {
        top: low.top.mul(high.bottom)
          .mul_int(of_low)
          .add(high.top.mul(low.bottom).mul_int(of_high)),
        bottom: low.bottom.mul(high.bottom).mul_int(of_low + of_high),
      }
    }
  }
}
