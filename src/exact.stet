// Works out a half-trace, a drift or a step's value with whole numbers of any size, from the
// decimals that the user wrote.
import big { Integer }
import ./cavity { Amount, Cavity, Optic }
import ./fraction { Fraction, Ratio, exceeds }
import ./grid { Setting }
import ./rules { Transfer }

// A ray matrix without its extra column. Each entry stands for itself divided by `scale`.
data Scaled { a: Integer, b: Integer, c: Integer, d: Integer, scale: Integer }

spec fn Scaled.transfer(self) -> Transfer {
  Transfer { a: @a.value(), b: @b.value(), c: @c.value(), d: @d.value(), scale: @scale.value() }
}

pub fn half_trace(cavity: Cavity, setting: Setting) -> Fraction {
  claim result.ratio() == rules.half_trace(cavity, setting)

  trip = round_trip(cavity, setting)
  (top, bottom) = (trip.a.add(trip.d), trip.scale.mul_int(2))
  if bottom.negative {
    Fraction { top: top.neg(), bottom: bottom.neg() }
  } else {
    Fraction { top, bottom }
  }
}

fn round_trip(cavity: Cavity, setting: Setting) -> Scaled {
  claim result.transfer() == rules.round_trip(cavity, setting)

  spec optics = cavity.elements.map(element => element.optic)
  spec path = optics[1..] + optics[..optics.size - 1].reversed()
  matrices = cavity.elements.map(element => matrix(element.optic, cavity, setting))
  last = matrices.size - 1
  var trip = matrices[1]
  for passed in 1..2 * last {
    invariant trip.transfer() == rules.product(path[..passed], cavity, setting)

    at = if passed < last { passed + 1 } else { 2 * last - passed - 1 }
    trip = trip.then(matrices[at])
  }

  trip
}

fn matrix(optic: Optic, cavity: Cavity, setting: Setting) -> Scaled {
  claim result.transfer() == rules.transfer(optic, cavity, setting)

  (zero, one) = (Integer.from_int(0), Integer.from_int(1))
  match optic {
    :mirror(none) | :iris => Scaled { a: one, b: zero, c: zero, d: one, scale: one }
    :mirror(some(radius)) => focusing(2, radius.exact)
    :lens(focal_length) => focusing(1, focal_length.exact)
    :gap(amount) => {
      Fraction { top, bottom } = value(amount, cavity, setting)
      Scaled { a: bottom, b: top, c: zero, d: bottom, scale: bottom }
    }
  }
}

// Returns the matrix of an element whose power is `strength` divided by `length`.
fn focusing(strength: Int, length: Fraction) -> Scaled {
  Fraction { top, bottom } = length
  Scaled { a: top, b: Integer.from_int(0), c: bottom.mul_int(-strength), d: top, scale: top }
}

fn Scaled.then(self, next: Scaled) -> Scaled {
  claim result.transfer() == rules.times(next.transfer(), @transfer())

  Scaled {
    a: next.a.mul(@a).add(next.b.mul(@c)),
    b: next.a.mul(@b).add(next.b.mul(@d)),
    c: next.c.mul(@a).add(next.d.mul(@c)),
    d: next.c.mul(@b).add(next.d.mul(@d)),
    scale: next.scale.mul(@scale),
  }
}

// The angle at which a ray ends up, as so much of its position, of its angle and of 1. Only the
// ratios between these matter.
data Aim { by_position: Integer, by_angle: Integer, by_misalignment: Integer }

// Returns a stable cavity's drift. The beam that repeats itself retraces its path, so it runs
// parallel to the axis halfway through each end mirror's turn. This works back from the far one.
// Returns none if there's no such beam, or more than one.
pub fn drift(cavity: Cavity, setting: Setting) -> Fraction? {
  (zero, one) = (Integer.from_int(0), Integer.from_int(1))
  var aim = Aim { by_position: zero, by_angle: one, by_misalignment: zero }
  for at, element in reverse cavity.elements {
    strength = if at == 0 or at == cavity.elements.size - 1 { 1 } else { 2 }
    match element.optic {
      :gap(length) => aim.cross(value(length, cavity, setting))
      :iris => {}
      :lens(focal_length) =>
        aim.focus(1, focal_length.exact, value(element.offset, cavity, setting))
      :mirror(radius) => {
        aim.turn(strength, value(element.tilt, cavity, setting))
        if radius is some(curved) {
          aim.focus(strength, curved.exact, value(element.offset, cavity, setting))
        }
      }
    }
  }

  if aim.by_position.is_zero() { return none }
  Aim { by_position, by_misalignment, .. } = take aim
  Fraction {
    top: by_misalignment.magnitude.to_integer(),
    bottom: by_position.magnitude.to_integer(),
  }
}

// Each of these three puts something in front of what the ray already passes through.
fn Aim.cross(edit self, length: Fraction) {
  @by_angle = @by_angle.mul(length.bottom).add(@by_position.mul(length.top))
  @by_position = @by_position.mul(length.bottom)
  @by_misalignment = @by_misalignment.mul(length.bottom)
}

// The ray turns by `strength` times `mrad`.
fn Aim.turn(edit self, strength: Int, mrad: Fraction) {
  if mrad.top.is_zero() { return }

  scale = mrad.bottom.mul_int(1000 / strength)
  @by_misalignment = @by_misalignment.mul(scale).add(@by_angle.mul(mrad.top))
  @by_position = @by_position.mul(scale)
  @by_angle = @by_angle.mul(scale)
}

// The ray bends toward `offset`, with a power of `strength` divided by `length`.
fn Aim.focus(edit self, strength: Int, length: Fraction, offset: Fraction) {
  scale = length.top.mul(offset.bottom)
  pull = @by_angle.mul(length.bottom.mul_int(strength))
  @by_misalignment = @by_misalignment.mul(scale).add(pull.mul(offset.top))
  @by_position = @by_position.mul(scale).sub(pull.mul(offset.bottom))
  @by_angle = @by_angle.mul(scale)
}

pub fn value(amount: Amount, cavity: Cavity, setting: Setting) -> Fraction {
  claim result.ratio() == rules.amount_at(amount, cavity, setting)
  claim if amount is :swept(range) {
    not exceeds(cavity.ranges[range].low.exact, result)
      and not exceeds(result, cavity.ranges[range].high.exact)
  }

  match amount {
    :fixed(number) => number.exact
    :swept(range) => {
      (of_low, of_high) = setting.weights(range)
      blend(cavity.ranges[range].low.exact, of_low, cavity.ranges[range].high.exact, of_high)
    }
  }
}

// Returns the weighted mean.
inline fn blend(low: Fraction, of_low: Int, high: Fraction, of_high: Int) -> Fraction {
  claim result.ratio()
    == rules.partway(low.ratio(), high.ratio(), Ratio { top: of_high, bottom: of_low + of_high })
  claim if of_low >= 0 and of_high >= 0 and exceeds(high, low) {
    not exceeds(low, result) and not exceeds(result, high)
  }

  // Multiplied out, the mean's distances from the two ends are these multiples of the width.
  spec width = high.top.value() * low.bottom.value() - low.top.value() * high.bottom.value()
  prove if width > 0 and of_low >= 0 and of_high >= 0 {
    width * of_high * low.bottom.value() >= 0 and width * of_low * high.bottom.value() >= 0
  }

  Fraction {
    top: low.top.mul(high.bottom).mul_int(of_low).add(high.top.mul(low.bottom).mul_int(of_high)),
    bottom: low.bottom.mul(high.bottom).mul_int(of_low + of_high),
  }
}
