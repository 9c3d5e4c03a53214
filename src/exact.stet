// Works out a half-trace, a drift, a walk-off, a beam's radius or a step's value with whole numbers
// of any size, from the decimals that the user wrote.
import big { Integer }
import ./cavity { Amount, Cavity, Optic }
import ./fraction { Fraction, Ratio, exceeds }
import ./grid { Setting }
import ./rules { Transfer }

// A ray matrix without its extra column. Each entry stands for itself divided by `scale`.
data Scaled { a: Integer, b: Integer, c: Integer, d: Integer, scale: Integer }

spec fn Scaled.transfer(self) -> Transfer {
  Transfer { a: @a.value(), b: @b.value(), c: @c.value(), d: @d.value(), scale: @scale.value() }
}

pub fn half_trace(cavity: Cavity, setting: Setting) -> Fraction {
  claim result.ratio() == rules.half_trace(cavity, setting)

  trip = round_trip(cavity, setting, start: 0)
  Fraction.of(trip.a.add(trip.d), trip.scale.mul_int(2))
    else panic("no radius or focal length is 0")
}

// Returns the beam's radius at an element, rounded to six decimals, and a half up. `wavelength` is
// in nm. Returns none if the cavity is unstable.
pub fn radius(cavity: Cavity, setting: Setting, element: Size, wavelength: Fraction) -> Fraction? {
  (try radius_to_fourth(round_trip(cavity, setting, start: element), wavelength)).fourth_root(6)
}

// Squaring w² = λ|B| / (π√(1 − h²)) leaves a fraction.
fn radius_to_fourth(trip: Scaled, wavelength: Fraction) -> Fraction? {
  (trace, limit) = (trip.a.add(trip.d), trip.scale.mul_int(2))
  room = limit.mul(limit).sub(trace.mul(trace))
  if room.sign() <= 0 { return none }

  // λ / π is the wavelength in nm times 10^9, over the digits of π.
  top = wavelength.top.mul(trip.b).mul_int(2_000_000_000)
  bottom = wavelength.bottom.mul_int(3_141_592_653_589_793)
  Fraction.of(top.mul(top), bottom.mul(bottom).mul(room))
}

fn round_trip(cavity: Cavity, setting: Setting, start: Size) -> Scaled {
  require start < cavity.elements.size

  claim result.transfer() == rules.round_trip(cavity, setting, start)

  spec path = rules.path(cavity, start)
  matrices = cavity.elements.map(element => matrix(element.optic, cavity, setting))
  last = matrices.size - 1
  var trip = matrices[met(start + 1, last)]
  for passed in 1..2 * last {
    invariant trip.transfer() == rules.product(path[..passed], cavity, setting)

    trip = trip.then(matrices[met(start + passed + 1, last)])
  }

  trip
}

// Returns the element that's this many moves from the first, going out, back and out again.
fn met(moves: Int, last: Int) -> Int {
  if moves <= last { moves } else { (2 * last - moves).abs() }
}

fn matrix(optic: Optic, cavity: Cavity, setting: Setting) -> Scaled {
  claim result.transfer() == rules.transfer(optic, cavity, setting)

  (zero, one) = (Integer.from_int(0), Integer.from_int(1))
  match optic {
    :mirror(none) | :iris => Scaled { a: one, b: zero, c: zero, d: one, scale: one }
    :mirror(some(radius)) => focusing(2, radius.exact)
    :lens(focal_length) => focusing(1, focal_length.exact)
    :gap(amount) => {
      Fraction { top, bottom } = value(amount, cavity, setting)
      Scaled { a: bottom, b: top, c: zero, d: bottom, scale: bottom }
    }
  }
}

// Returns the matrix of an element whose power is `strength` divided by `length`.
fn focusing(strength: Int, length: Fraction) -> Scaled {
  Fraction { top, bottom } = length
  Scaled { a: top, b: Integer.from_int(0), c: bottom.mul_int(-strength), d: top, scale: top }
}

fn Scaled.then(self, next: Scaled) -> Scaled {
  claim result.transfer() == rules.times(next.transfer(), @transfer())

  Scaled {
    a: next.a.mul(@a).add(next.b.mul(@c)),
    b: next.a.mul(@b).add(next.b.mul(@d)),
    c: next.c.mul(@a).add(next.d.mul(@c)),
    d: next.c.mul(@b).add(next.d.mul(@d)),
    scale: next.scale.mul(@scale),
  }
}

// The angle at which a ray ends up, as so much of its position, of its angle and of 1. Only the
// ratios between these matter.
data Aim { by_position: Integer, by_angle: Integer, by_misalignment: Integer }

// Returns a stable cavity's drift. The beam that repeats itself retraces its path, so it runs
// parallel to the axis halfway through each end mirror's turn. This works back from the far one.
// Returns none if there's no such beam, or more than one.
pub fn drift(cavity: Cavity, setting: Setting) -> Fraction? {
  var aim = Aim()
  for at in reverse 0..cavity.elements.size { aim.pass(at, cavity, setting) }

  if aim.by_position.is_zero() { return none }
  Aim { by_position, by_misalignment, .. } = take aim
  Fraction {
    top: by_misalignment.magnitude.to_integer(),
    bottom: by_position.magnitude.to_integer(),
  }
}

// Returns how far the same beam is from an element's center. Just before that element, it has to be
// aimed right for the far mirror, and with the opposite angle, for the first.
pub fn walk_off(cavity: Cavity, setting: Setting, element: Size) -> Fraction? {
  var out = Aim(), back = Aim()
  for at in reverse element..cavity.elements.size { out.pass(at, cavity, setting) }
  for at in 0..element { back.pass(at, cavity, setting) }

  top = out.by_misalignment.mul(back.by_angle).add(back.by_misalignment.mul(out.by_angle))
  bottom = out.by_position.mul(back.by_angle).add(back.by_position.mul(out.by_angle))
  position = try Fraction.of(top.neg(), bottom)
  position.minus(value(cavity.elements[element].offset, cavity, setting)).abs()
}

fn Aim.new() -> Aim {
  (zero, one) = (Integer.from_int(0), Integer.from_int(1))
  Aim { by_position: zero, by_angle: one, by_misalignment: zero }
}

// Puts one element in front of what the ray already passes through. An end mirror counts for half.
fn Aim.pass(edit self, at: Size, cavity: Cavity, setting: Setting) {
  element = cavity.elements[at]
  strength = if at == 0 or at == cavity.elements.size - 1 { 1 } else { 2 }
  match element.optic {
    :gap(length) => @cross(value(length, cavity, setting))
    :iris => {}
    :lens(focal_length) => @focus(1, focal_length.exact, value(element.offset, cavity, setting))
    :mirror(radius) => {
      @turn(strength, value(element.tilt, cavity, setting))
      if radius is some(curved) {
        @focus(strength, curved.exact, value(element.offset, cavity, setting))
      }
    }
  }
}

fn Aim.cross(edit self, length: Fraction) {
  @by_angle = @by_angle.mul(length.bottom).add(@by_position.mul(length.top))
  @by_position = @by_position.mul(length.bottom)
  @by_misalignment = @by_misalignment.mul(length.bottom)
}

// The ray turns by `strength` times `mrad`.
fn Aim.turn(edit self, strength: Int, mrad: Fraction) {
  if mrad.top.is_zero() { return }

  scale = mrad.bottom.mul_int(1000 / strength)
  @by_misalignment = @by_misalignment.mul(scale).add(@by_angle.mul(mrad.top))
  @by_position = @by_position.mul(scale)
  @by_angle = @by_angle.mul(scale)
}

// The ray bends toward `offset`, with a power of `strength` divided by `length`.
fn Aim.focus(edit self, strength: Int, length: Fraction, offset: Fraction) {
  scale = length.top.mul(offset.bottom)
  pull = @by_angle.mul(length.bottom.mul_int(strength))
  @by_misalignment = @by_misalignment.mul(scale).add(pull.mul(offset.top))
  @by_position = @by_position.mul(scale).sub(pull.mul(offset.bottom))
  @by_angle = @by_angle.mul(scale)
}

pub fn value(amount: Amount, cavity: Cavity, setting: Setting) -> Fraction {
  claim result.ratio() == rules.amount_at(amount, cavity, setting)
  claim if amount is :swept(range) {
    not exceeds(cavity.ranges[range].low.exact, result)
      and not exceeds(result, cavity.ranges[range].high.exact)
  }

  match amount {
    :fixed(number) => number.exact
    :swept(range) => {
      (of_low, of_high) = setting.weights(range)
      blend(cavity.ranges[range].low.exact, of_low, cavity.ranges[range].high.exact, of_high)
    }
  }
}

// Returns the weighted mean.
inline fn blend(low: Fraction, of_low: Int, high: Fraction, of_high: Int) -> Fraction {
  claim result.ratio()
    == rules.partway(low.ratio(), high.ratio(), Ratio { top: of_high, bottom: of_low + of_high })
  claim if of_low >= 0 and of_high >= 0 and exceeds(high, low) {
    not exceeds(low, result) and not exceeds(result, high)
  }

  // Multiplied out, the mean's distances from the two ends are these multiples of the width.
  spec width = high.top.value() * low.bottom.value() - low.top.value() * high.bottom.value()
  prove if width > 0 and of_low >= 0 and of_high >= 0 {
    width * of_high * low.bottom.value() >= 0 and width * of_low * high.bottom.value() >= 0
  }

  Fraction {
    top: low.top.mul(high.bottom).mul_int(of_low).add(high.top.mul(low.bottom).mul_int(of_high)),
    bottom: low.bottom.mul(high.bottom).mul_int(of_low + of_high),
  }
}
