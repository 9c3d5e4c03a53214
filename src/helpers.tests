// Helpers that the other tests share.
import sim
import ./cavity_file
import ./fraction { Fraction, Numeral }
import ./grid { Batch, Count, Grid }
import ./scouting { Bars }
import ./study { Study }
import ./tally { Tally }

pub fn numeral(float: F64) -> Numeral { Numeral.parse("{float}") else panic("it's not finite") }

// Returns the nearest float, or none if the fraction is too large for one.
pub fn nearest_float(fraction: Fraction) -> F64? { fraction.top.divide_to_float(fraction.bottom) }

// Takes a cavity's file with semicolons between its lines.
pub fn whole_study(lines: Str, size: Count, nanometers: Str? = none) -> Study {
  cavity = cavity_file.parse(lines.replace(";", "\n"))
  grid = Grid.whole(size, cavity.ranges.size) else panic("the grid is too large")
  Study {
    cavity,
    grid,
    wavelength: nanometers.map(word => Numeral.parse(word) else panic("it's a number")),
  }
}

// Measures the samples from `start` up to `end` in one batch, with no bar to rule any out.
pub fn tally_of(study: Study, start: Int, end: Int) -> Tally {
  Tally.of(study, Batch { start, end }, Bars(study, study.grid.samples))
}

// With three steps, its gaps are 64, 112 and 160, of which the last is too long. A stable sample
// drifts by its offset, so samples 0, 1, 6 and 7 tie for the worst. With any number of steps, some
// gaps are too long, and samples that are far apart tie.
pub const tied_cavity = "mirror flat; gap 64..160; mirror 128 offset -2..2"

// This is `tied_cavity` with two apertures. Each clips some samples that the other doesn't, and
// many tie at each.
pub const tied_with_apertures =
  "mirror flat aperture 5 offset 1; gap 64..160; iris 5 offset -1; mirror 128 offset -2..2"

// These make ties, near ties, drifts that cancel and cavities on the edge of stability common, and
// numbers that are halfway between two that can be printed.
const radii: List<Text> = ["flat", "flat", "200", "200", "50.8", "7000", "-1000"]
const lenses: List<Text> = ["100", "150.3", "-400", "0.7"]

const gaps: List<Text> = [
  "0.1",
  "25.4",
  "10..10.1",
  "0..50.8",
  "99..101",
  "199.9999999..200",
  "49..49.000000000001",
  "200..200.00000000000000000001",
  "3000",
  "7000.7",
]

const tolerances: List<Text> = [
  "",
  "",
  "tilt 0.5",
  "tilt -0.5..0.5",
  "tilt 0.5 offset -0.1",
  "offset -0.1..0.1",
  "offset -0.3..0.3000000000000000000001",
  "tilt -1e-320..2e-320",
  "tilt -0.9..0.3",
  "offset 0..0.000007",
]

// Draws a cavity of up to seven elements, in the form that `whole_study` takes.
pub fn draw_cavity() -> Text {
  var lines = "mirror {sim.one_of(radii)} {sim.one_of(tolerances)}; gap {sim.one_of(gaps)}"
  for _ in 0..sim.one_of([0, 0, 0, 1, 1, 2]) {
    optic = if Sim.below(3) == 0 {
      "mirror {sim.one_of(radii)}"
    } else {
      "lens {sim.one_of(lenses)}"
    }

    lines.add("; {optic} {sim.one_of(tolerances)}; gap {sim.one_of(gaps)}")
  }

  "{lines}; mirror {sim.one_of(radii)} {sim.one_of(tolerances)}"
}

// Draws a grid of at most 30 samples for this cavity.
pub fn draw_study(lines: Str, nanometers: Str? = none) -> Study {
  whole = whole_study(lines, 1 + Sim.below(5), nanometers)
  if whole.grid.samples <= 30 { return whole }
  Study { ..whole, grid: Grid.drawn(whole.grid.size, whole.grid.ranges, samples: 30) }
}

// Draws a positive decimal of up to 20 digits, within `spread` powers of ten of 10^`scale`.
fn draw_size(scale: Int, spread: Int) -> Text {
  digits = sim.one_of(["", "5", "{Sim.below(1000)}", "{Sim.below(1 << 62)}"])
  "{1 + Sim.below(9)}.{digits}e{scale - spread + Sim.below(2 * spread + 1)}"
}

fn draw_signed(scale: Int, spread: Int) -> Text {
  "{sim.one_of(["", "", "-"])}{draw_size(scale, spread)}"
}

// Draws a cavity whose numbers may be far apart in size, or near the ends of the floats' range. Its
// one range is a gap's length.
pub fn draw_extreme_cavity() -> Text {
  scale = sim.one_of([2, 2, 2, -20, 20, -95, 95, -295, 295, -312])
  spread = sim.one_of([0, 1, 1, 3, 9])
  tilt_scale = sim.one_of([0, 0, -110, -315, 305])
  offset_scale = sim.one_of([0, scale, -315, 305])
  gap_count = sim.one_of([1, 2, 2, 3, 3, 5, 9])
  swept = Sim.below(gap_count)
  var lines = List<Text>()
  for at in 0..=gap_count {
    size = draw_signed(scale, spread)
    optic = if 0 < at < gap_count and Sim.below(3) > 0 {
      "lens {size}"
    } else {
      "mirror {sim.one_of([size, size, "flat"])}"
    }

    tilt = sim.one_of(["0", draw_signed(tilt_scale, 2)])
    offset = sim.one_of(["0", draw_signed(offset_scale, 2)])
    lines.push("{optic} tilt {tilt} offset {offset}")
    if at == swept {
      lines.push("gap 0..{draw_size(scale + spread + Sim.below(2), 0)}")
    } else if at < gap_count {
      lines.push("gap {draw_size(scale, spread)}")
    }
  }

  lines.join("; ")
}

// With these, a clearance is often exactly 0, or too close to it for floats to tell.
const diameters: List<Text> = [
  "0.2", "0.2", "0.4", "0.2000000000000000000001", "0.6", "1", "1", "5",
]

pub const wavelengths: List<Text> = ["1064", "632.8", "0.001", "1e-320", "1e300"]

pub fn draw_wavelength() -> Text? {
  if Sim.below(3) == 0 { none } else { sim.one_of(wavelengths) }
}

// Takes a cavity that was drawn, and gives it at least one aperture or iris.
pub fn draw_apertures(lines: Str) -> Text {
  plain = lines.split(';').list()
  sure = Sim.below(plain.size)
  var dressed = List<Text>()
  for at, line in plain {
    diameter = sim.one_of(diameters)
    dressed.push(
      if at != sure and Sim.below(3) > 0 {
        line
      } else if not line.contains("gap") {
        "{line} aperture {diameter}"
      } else {
        iris = "iris {diameter} {sim.one_of(["", "", "tilt 2", "offset 0.1", "offset -0.3"])}"
        sim.one_of(["{line}; {iris}", "{iris}; {line}", "{line}; {iris}; gap 0.1"])
      }
    )
  }

  dressed.join(";")
}
