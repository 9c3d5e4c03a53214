// A standing-wave cavity with its tolerances, and its round-trip matrix at any of their steps.
import ./fraction { Numeral }
import ./grid { Count }
import ./optics { Matrix }
import ./rounding { Product, Rounded }

pub table Quantity | unit: Str {
  length           | "mm"
  tilt             | "mrad"
  offset           | "mm"
}

// The values that one quantity may take. `line` is where the cavity's file describes its element.
pub data Range { line: Int, quantity: Quantity, low: Numeral, high: Numeral }

// `range` is a position in the cavity's `ranges`.
pub type Amount = fixed(Numeral) | swept(range: Size)

// A flat mirror has no radius.
pub type Optic = mirror(radius: Numeral?) | lens(focal_length: Numeral) | gap(length: Amount)

pub data Element {
  optic: Optic,
  tilt: Amount = :fixed(Numeral.zero()),
  offset: Amount = :fixed(Numeral.zero()),
}

// The elements run from one end mirror to the other.
pub data Cavity { elements: List<Element>, ranges: List<Range> } where elements.size >= 2

// The step that a sample takes in each range, out of `size`.
pub data Setting { steps: List<Int>, size: Count }

// Returns how much the low and the high end weigh at one range's step. The steps are evenly spaced
// and include both ends, except that a single step is in the middle.
pub fn Setting.weights(self, range: Size) -> (Int, Int) {
  step = @steps[range]
  if @size == 1 { (1, 1) } else { (@size - 1 - step, step) }
}

// Returns the amount in its quantity's unit.
pub fn Cavity.value(self, amount: Amount, setting: Setting) -> F64 {
  match amount {
    :fixed(value) => value.float
    :swept(range) => {
      (of_low, of_high) = setting.weights(range)
      whole = F64(of_low + of_high)
      (low, high) = (@ranges[range].low.float, @ranges[range].high.float)
      low * (F64(of_low) / whole) + high * (F64(of_high) / whole)
    }
  }
}

fn Cavity.matrix(self, element: Element, setting: Setting) -> Matrix {
  radians = @value(element.tilt, setting) / 1000.0
  offset = @value(element.offset, setting)
  match element.optic {
    :mirror(radius) => optics.mirror(radius?.float, radians, offset)
    :lens(focal_length) => optics.lens(focal_length.float, offset)
    :gap(length) => optics.gap(@value(length, setting))
  }
}

// A round trip meets each end mirror once, and every other element twice. It starts and ends at the
// reference plane, halfway through the first mirror's turn, so that the way back mirrors the way
// out.
pub fn Cavity.round_trip(self, setting: Setting) -> Rounded {
  last = @elements.size - 1
  var outward = Product.new().then(@matrix(@elements[0], setting).half())
  for element in @elements[1..last] { outward = outward.then(@matrix(element, setting)) }
  outward.then(@matrix(@elements[last], setting).half()).and_back()
}
