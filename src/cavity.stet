// A standing-wave cavity with its tolerances, and its round-trip matrix at any of their steps.
import ./estimate { Estimate }
import ./fraction { Fraction, Numeral, PlainFloat }
import ./grid { Setting }
import ./optics { Matrix }
import ./rounding { Entries, Product, Rounded }
import ./rules
import ./slopes { Slopes }

pub table Quantity | unit: Str {
  length           | "mm"
  tilt             | "mrad"
  offset           | "mm"
}

// The values that one quantity may take. `line` is where the cavity's file describes its element.
pub data Range { line: Int, quantity: Quantity, low: Numeral, high: Numeral }
  where high.exact.is_above(low.exact)

// `range` is a position in the cavity's `ranges`.
pub type Amount = fixed(Numeral) | swept(range: Size)

// A flat mirror has no radius. An iris bends nothing, and is only there for its aperture.
pub type Optic = mirror(radius: Numeral?) | lens(focal_length: Numeral) | gap(length: Amount) | iris

pub data Element {
  optic: Optic,
  tilt: Amount = :fixed(Numeral.zero()),
  offset: Amount = :fixed(Numeral.zero()),
}

// A clear opening, centered on its element's offset. `element` is a position in the cavity's
// `elements`.
pub data Aperture { line: Int, element: Size, diameter: Numeral }

// Returns the distance from its center to its rim.
pub fn Aperture.rim(self) -> Fraction {
  claim result.ratio() == rules.half(@diameter.exact.ratio())

  @diameter.exact.halves(1)
}

pub fn Aperture.estimate_rim(self) -> Estimate { Estimate.near(@diameter.float / 2.0) }

// The elements run from one end mirror to the other. `turning` is the most that their tilts and
// offsets can turn a ray in all, which sets the scale of a drift's rounding error.
pub type Cavity {
  pub readonly elements: List<Element>,
  pub readonly ranges: List<Range>,
  pub readonly apertures: List<Aperture>,
  turning: PlainFloat,
}
  where elements.size >= 2
    and elements.all(element => element.is_within(ranges.size))
    and apertures.all(aperture => aperture.element < elements.size)

fn Element.is_within(self, ranges: Size) -> Bool {
  @tilt.is_within(ranges)
    and @offset.is_within(ranges)
    and (@optic is not :gap(length) or length.is_within(ranges))
}

fn Amount.is_within(self, ranges: Size) -> Bool { self is not :swept(range) or range < ranges }

pub fn Cavity.new(
  take elements: List<Element>,
  take ranges: List<Range>,
  take apertures: List<Aperture> = [],
) -> Cavity {
  var turning = 0.0
  for element in elements { turning += element.largest_turn(ranges) }
  Cavity { elements, ranges, apertures, turning }
}

// This takes no credit for a tilt and an offset that cancel, since their rounding errors don't.
fn Element.largest_turn(self, ranges: [Range]) -> F64 {
  (tilt, offset) = (@tilt.largest(ranges), @offset.largest(ranges))
  if tilt == 0.0 and offset == 0.0 { return 0.0 }

  rounding.least_peak + match @optic {
    :mirror(none) => tilt / 500.0
    :mirror(some(radius)) => tilt / 500.0 + 2.0 * offset / radius.float.abs()
    :lens(focal_length) => offset / focal_length.float.abs()
    :gap(_) | :iris => 0.0
  }
}

fn Amount.largest(self, ranges: [Range]) -> F64 {
  match self {
    :fixed(value) => value.float.abs()
    :swept(range) => max(ranges[range].low.float.abs(), ranges[range].high.float.abs())
  }
}

// Returns the amount in its quantity's unit.
fn Cavity.value(self, amount: Amount, setting: Setting) -> F64 {
  match amount {
    :fixed(value) => value.float
    :swept(range) => {
      (of_low, of_high) = setting.weights(range)
      whole = F64(of_low + of_high)
      (low, high) = (@ranges[range].low.float, @ranges[range].high.float)
      low * (F64(of_low) / whole) + high * (F64(of_high) / whole)
    }
  }
}

// The ends of a range may cancel, so the error goes by the larger one.
pub fn Cavity.estimate(self, amount: Amount, setting: Setting) -> Estimate {
  Estimate.near(@value(amount, setting), Estimate.near(amount.largest(@ranges)).error)
}

// Returns true if nothing has a tilt or an offset, in any sample.
pub fn Cavity.is_aligned(self) -> Bool { @turning == 0.0 }

inline fn Cavity.matrix(self, element: Element, setting: Setting) -> Matrix {
  radians = @value(element.tilt, setting) / 1000.0
  offset = @value(element.offset, setting)
  match element.optic {
    :mirror(radius) => optics.mirror(radius?.float, radians, offset)
    :lens(focal_length) => optics.lens(focal_length.float, offset)
    :gap(length) => optics.gap(@value(length, setting))
    :iris => optics.identity()
  }
}

// A round trip meets each end mirror once, and every other element twice. It starts and ends at the
// reference plane, halfway through the first mirror's turn, so that the way back mirrors the way
// out.
pub fn Cavity.round_trip(self, setting: Setting) -> Rounded {
  last = @elements.size - 1
  var outward = Product(@matrix(@elements[0], setting).half())
  for element in @elements[1..last] { outward = outward.then(@matrix(element, setting)) }
  outward.then(@matrix(@elements[last], setting).half()).and_back(@turning)
}

// Returns the matrix of the way out as far as each element, including it. The last is the whole way
// out, as `round_trip` has it.
pub fn Cavity.ways_out(self, setting: Setting) -> List<Entries> {
  claim result.size == @elements.size

  var outward = Product(optics.identity()), ways = List<Entries>()
  ways.reserve(@elements.size)
  for at, element in @elements {
    matrix = @matrix(element, setting)
    outward = outward.then(if at == 0 or at == @elements.size - 1 { matrix.half() } else { matrix })
    ways.push(outward.entries(@turning))
  }

  ways
}

// Follows two rays along the way out, as `round_trip` does, for their slopes alone.
pub fn Cavity.slopes(self, setting: Setting) -> Slopes {
  var rays = Slopes()
  for at, element in @elements {
    strength = if at == 0 or at == @elements.size - 1 { 1.0 } else { 2.0 }
    match element.optic {
      :mirror(none) | :iris => {}
      :mirror(some(radius)) => rays.focus(strength / radius.float)
      :lens(focal_length) => rays.focus(1.0 / focal_length.float)
      :gap(length) => rays.cross(@value(length, setting))
    }
  }

  rays
}
