// Fractions of any size, which never round.
import big { Integer }
import decimal
import system

// It needn't be in lowest terms, so `==` doesn't compare values.
pub data Fraction { top: Integer, bottom: Integer }
  where not bottom.negative and not bottom.is_zero()

// Returns none if `bottom` is 0.
pub fn Fraction.of(take top: Integer, take bottom: Integer) -> Fraction? {
  if bottom.is_zero() { return none }
  if bottom.negative {
    Fraction { top: top.neg(), bottom: bottom.neg() }
  } else {
    Fraction { top, bottom }
  }
}

pub fn Fraction.zero() -> Fraction {
  Fraction { top: Integer.from_int(0), bottom: Integer.from_int(1) }
}

pub fn Fraction.plus(self, other: Fraction) -> Fraction {
  Fraction {
    top: @top.mul(other.bottom).add(other.top.mul(@bottom)),
    bottom: @bottom.mul(other.bottom),
  }
}

pub fn Fraction.minus(self, other: Fraction) -> Fraction {
  Fraction {
    top: @top.mul(other.bottom).sub(other.top.mul(@bottom)),
    bottom: @bottom.mul(other.bottom),
  }
}

// Multiplies by `count` / 2.
pub fn Fraction.halves(self, count: Int) -> Fraction {
  Fraction { top: @top.mul_int(count), bottom: @bottom.mul_int(2) }
}

pub fn Fraction.abs(take self) -> Fraction {
  Fraction { top, bottom } = take self
  Fraction { top: top.magnitude.to_integer(), bottom }
}

// Rounds the root to this many decimals, and a half up.
pub fn Fraction.fourth_root(self, places: Size) -> Fraction {
  require not @top.negative

  // Rounding down at each step gives the whole number of halves of the last decimal.
  unit = Integer.from_int(10).pow(places)
  scaled = @top.mul(unit.mul_int(2).pow(4)).magnitude
  division = scaled.div_rem(@bottom.magnitude) else panic("a fraction's bottom isn't 0")
  halves = division.quotient.sqrt().sqrt().to_integer()
  Fraction { top: halves.add_int(1).shr(1), bottom: unit }
}

pub fn Fraction.is_above(self, other: Fraction) -> Bool {
  claim result == exceeds(self, other)

  @top.mul(other.bottom).compare(other.top.mul(@bottom)) > 0
}

// Returns true if it's strictly between -1 and 1.
pub fn Fraction.is_proper(self) -> Bool {
  claim result == (-@bottom.value() < @top.value() < @bottom.value())

  @top.abs().compare(@bottom) < 0
}

// Rounds to this many decimals, and a half away from zero.
pub fn Fraction.to_fixed(self, places: Size) -> Text {
  require places > 0

  scaled = @top.mul(Integer.from_int(10).pow(places))
  rounded = scaled.div_rounded(@bottom, :half_up) else panic("a fraction's bottom isn't 0")
  var text = rounded.magnitude.decimal().pad_start(places + 1, '0')
  text.insert(text.size - places, ".")
  if rounded.negative { "-{text}" } else { text }
}

pub spec fn exceeds(first: Fraction, second: Fraction) -> Bool {
  first.ratio().exceeds(second.ratio())
}

// A fraction as claims see it.
pub spec data Ratio { top: Int, bottom: Int }

// Both bottoms have to be positive.
pub spec fn Ratio.exceeds(self, other: Ratio) -> Bool { @top * other.bottom > other.top * @bottom }

pub spec fn Fraction.ratio(self) -> Ratio { Ratio { top: @top.value(), bottom: @bottom.value() } }

// Any float but NaN and -0, so that a proof can take two that are `==` to be the same.
pub type PlainFloat = F64 where not it.is_nan() and it.bits() != u64(1 << 63)

// A number from a cavity's file, as it's written and as the nearest float. Sweeps mostly read
// the float, so the fraction is kept out of line.
pub data Numeral { exact: Frozen<Fraction>, float: PlainFloat }

pub fn Numeral.zero() -> Numeral { Numeral { exact: Frozen.of(Fraction.zero()), float: 0.0 } }

// Returns none unless the word is a decimal that's neither too large nor too small for a float.
pub fn Numeral.parse(word: Str) -> Numeral? {
  float = try word.to_float()
  written = try decimal.split(word)
  digits = try Integer.parse_decimal(written.digits(), system.no_limit)
  if digits.is_zero() { return Numeral.zero() }

  // The bounds on rounding take a float of 0 to be exact, and 1e-999999999 has a billion digits.
  if float == 0.0 { return none }

  ten = Integer.from_int(10)
  top = digits.mul(ten.pow(max(written.scale(), 0)))
  bottom = ten.pow(max(-written.scale(), 0))
  exact = Fraction { top: if written.is_negative { top.neg() } else { top }, bottom }
  Numeral { exact: Frozen.of(exact), float }
}

pub fn Numeral.parse_positive(word: Str) -> Numeral? {
  number = try Numeral.parse(word)
  if number.float > 0.0 { number } else { none }
}
