// A slow, plain model of a sweep, written from the rules in NOTES.md. It follows rays out and back
// in exact fractions, and shares only the numbering of samples with the program.
import big { Integer }
import decimal
import ./grid { Grid }

// It's in lowest terms, with a positive `bottom`.
data Ratio { top: Integer, bottom: Integer }

fn ratio(top: Integer, bottom: Integer) -> Ratio {
  common = top.magnitude.gcd(bottom.magnitude).to_integer().mul_int(bottom.sign())
  Ratio { top: quotient(top, common), bottom: quotient(bottom, common) }
}

fn quotient(top: Integer, bottom: Integer) -> Integer {
  top.div_rounded(bottom, :half_even) else panic("a division by 0")
}

fn whole(number: Int) -> Ratio { ratio(Integer.from_int(number), Integer.from_int(1)) }

fn Ratio.plus(self, other: Ratio) -> Ratio {
  ratio(@top.mul(other.bottom).add(other.top.mul(@bottom)), @bottom.mul(other.bottom))
}

fn Ratio.minus(self, other: Ratio) -> Ratio { @plus(Ratio { ..other, top: other.top.neg() }) }

fn Ratio.times(self, other: Ratio) -> Ratio {
  ratio(@top.mul(other.top), @bottom.mul(other.bottom))
}

fn Ratio.over(self, other: Ratio) -> Ratio { ratio(@top.mul(other.bottom), @bottom.mul(other.top)) }

fn Ratio.size(self) -> Ratio { Ratio { ..self, top: @top.abs() } }

fn Ratio.float(self) -> F64? { @top.divide_to_float(@bottom) }

fn read_decimal(word: Str) -> Ratio {
  written = decimal.split(word) else panic("it's not a number")
  digits = Integer.parse_decimal(written.digits()) else panic("it's too long")
  power = ratio(Integer.from_int(10).pow(written.scale().abs()), Integer.from_int(1))
  signed = ratio(digits, Integer.from_int(if written.is_negative { -1 } else { 1 }))
  if written.scale() < 0 { signed.over(power) } else { signed.times(power) }
}

// Rounds to six decimals, and a half away from zero.
fn Ratio.printed(self) -> Text {
  size = @size().times(whole(1_000_000)).plus(whole(1).over(whole(2)))
  millionths = size.top.div_rounded(size.bottom, :down) else panic("its bottom is positive")
  digits = millionths.decimal().pad_start(7, '0')
  sign = if @top.negative and not millionths.is_zero() { "-" } else { "" }
  "{sign}{digits[..digits.size - 6]}.{digits[digits.size - 6..]}"
}

// One sample's steps, and the report's row for each range that has been read so far.
data Reading { steps: List<Int>, size: Int, line: Int = 0, rows: List<Text> = [] }

// Reads a number or a range. A range takes the next of the steps.
fn Reading.amount(edit self, word: Str, quantity: Str) -> Ratio {
  (low, some(high)) = word.cut_text("..") else return read_decimal(word)
  step = @steps[@rows.size]
  part = if @size == 1 { whole(1).over(whole(2)) } else { whole(step).over(whole(@size - 1)) }
  value = read_decimal(low).plus(read_decimal(high).minus(read_decimal(low)).times(part))
  unit = if quantity == "tilt" { "mrad" } else { "mm" }
  @rows.push("line {@line} {quantity} {value.printed()} {unit} step {step + 1} of {@size}")
  value
}

// It carries a ray over `length`, bends it toward `offset` by `power`, and turns it by `turn`.
data Part { length: Ratio, power: Ratio, offset: Ratio, turn: Ratio, diameter: Ratio? = none }

fn Reading.part(edit self, line: Str) -> Part {
  @line += 1
  words = line.words().list()
  var part = Part { length: whole(0), power: whole(0), offset: whole(0), turn: whole(0) }
  match words[0] {
    "gap" => part.length = @amount(words[1], "length")
    "lens" => part.power = whole(1).over(read_decimal(words[1]))
    "iris" => part.diameter = read_decimal(words[1])
    else => if words[1] != "flat" { part.power = whole(2).over(read_decimal(words[1])) }
  }

  for pair in words[2..].chunks(2) {
    amount = @amount(pair[1], pair[0])
    if pair[0] == "offset" {
      part.offset = amount
    } else if pair[0] == "aperture" {
      part.diameter = amount
    } else if words[0] == "mirror" {
      part.turn = amount.over(whole(500))
    }
  }

  part
}

// Returns the position and the angle of a ray after a round trip that starts at the part `from`.
fn follow(parts: [Part], from: Int, start_position: Int, start_angle: Int) -> (Ratio, Ratio) {
  var position = whole(start_position), angle = whole(start_angle)
  ring = parts[1..] + parts[..parts.size - 1].reversed()
  for part in ring[from..] + ring[..from] {
    position = position.plus(part.length.times(angle))
    angle = angle.minus(part.power.times(position.minus(part.offset))).plus(part.turn)
  }

  (position, angle)
}

// Where the beam settles at one part, and the B and the half-trace of the round trip from there.
data Beam { position: Ratio, b: Ratio, half_trace: Ratio }

// Returns none if the cavity is unstable.
fn beam_at(parts: [Part], at: Int) -> Beam? {
  (e, f) = follow(parts, at, 0, 0)
  (shifted, turned) = (follow(parts, at, 1, 0), follow(parts, at, 0, 1))
  (a, b, c, d) = (shifted.0.minus(e), turned.0.minus(e), shifted.1.minus(f), turned.1.minus(f))
  sum = a.plus(d)
  if sum.minus(whole(2)).top.sign() >= 0 or sum.plus(whole(2)).top.sign() <= 0 { return none }

  // This solves for the ray that comes back as it left, by Cramer's rule.
  determinant = whole(1).minus(a).times(whole(1).minus(d)).minus(b.times(c))
  position = whole(1).minus(d).times(e).plus(b.times(f)).over(determinant)
  Beam { position, b, half_trace: sum.over(whole(2)) }
}

fn drift_of(parts: [Part]) -> Ratio? { beam_at(parts, 0).map(beam => beam.position.size()) }

fn Beam.radius(self, nanometers: Str?) -> Ratio {
  wavelength = read_decimal(nanometers else return whole(0)).over(whole(1_000_000))
  spread = wavelength.times(@b).over(read_decimal("3.141592653589793"))
  fourth_power = spread.times(spread).over(whole(1).minus(@half_trace.times(@half_trace)))

  // This finds, a bit at a time, the most millionths n for which n - 1/2 doesn't exceed the radius.
  limit = fourth_power.top.mul(Integer.from_int(2_000_000).pow(4))
  var millionths = Integer.from_int(0)
  for bit in reverse 0
      ..max(limit.magnitude.bit_length() - fourth_power.bottom.magnitude.bit_length(), 0) / 4 + 2 {
    more = millionths.add(Integer.from_int(1).shl(bit))
    if more.mul_int(2).sub_int(1).pow(4).mul(fourth_power.bottom).compare(limit) <= 0 {
      millionths = more
    }
  }

  ratio(millionths, Integer.from_int(1_000_000))
}

// Returns the walk-off and the radius at one part, or none if the cavity is unstable.
fn spot_at(parts: [Part], at: Int, nanometers: Str?) -> (Ratio, Ratio)? {
  beam = try beam_at(parts, at)
  (beam.position.minus(parts[at].offset).size(), beam.radius(nanometers))
}

// Returns a sample's parts, and its rows in a report.
fn sample(lines: Str, grid: Grid, number: Int) -> (List<Part>, List<Text>) {
  var reading = Reading { steps: grid.steps(number), size: grid.size }, parts = List<Part>()
  for line in lines.split(';') { parts.push(reading.part(line)) }
  (parts, reading.rows)
}

pub fn lowest_terms(top: Integer, bottom: Integer) -> (Integer, Integer) {
  reduced = ratio(top, bottom)
  (reduced.top, reduced.bottom)
}

// Returns one sample's drift in lowest terms, or none if it's unstable.
pub fn exact_drift(lines: Str, grid: Grid, number: Int) -> (Integer, Integer)? {
  drift_of(sample(lines, grid, number).0).map(found => (found.top, found.bottom))
}

// Returns one sample's walk-off and radius at an element in lowest terms, or none if it's unstable.
pub fn exact_spot(
  lines: Str,
  grid: Grid,
  number: Int,
  at: Int,
  nanometers: Str,
) -> List<(Integer, Integer)>? {
  (walk_off, radius) = try spot_at(sample(lines, grid, number).0, at, nanometers)
  [(walk_off.top, walk_off.bottom), (radius.top, radius.bottom)]
}

// `worst` is a sample's number, and its drift as the nearest float. `report` is all on one line.
pub data Expected { stable: Int, worst: (Int, F64?)?, report: Text }

// Takes a cavity's file with semicolons between its lines.
pub fn sweep(lines: Str, grid: Grid, nanometers: Str? = none, limit: Int? = none) -> Expected {
  (samples, opening) = find_stop(lines, grid, nanometers, limit) else (grid.samples, "")
  var stable = 0, worst: (Int, Ratio)? = none
  var ending = "no worst drift, since no sample is stable"
  for number in 0..samples {
    (parts, rows) = sample(lines, grid, number)
    drift = drift_of(parts) else continue
    stable += 1
    if worst is some((_, held)) and drift.minus(held).top.sign() <= 0 { continue }
    worst = (number, drift)
    ending = "worst drift {drift.printed()} mm at sample {number + 1}"
    for row in rows { ending.add(" {row}") }
  }

  counts = "{samples.with_noun("sample")}: {stable} stable, {samples - stable} unstable"
  Expected {
    stable,
    worst: worst.map(((number, drift)) => (number, drift.float())),
    report: "{opening}{counts} {ending}{clipping(lines, grid, samples, nanometers)}",
  }
}

// Returns why a sample fails, or none if it doesn't.
fn fault_of(parts: [Part], nanometers: Str?) -> Text? {
  if drift_of(parts) is none { return "unstable" }

  for at, part in parts {
    diameter = part.diameter else continue
    (walk_off, radius) = spot_at(parts, at, nanometers) else panic("it's stable")
    if diameter.minus(whole(2).times(walk_off)).minus(whole(3).times(radius)).top.sign() <= 0 {
      return "clipped"
    }
  }

  none
}

// Returns the sample at which `limit` have failed, counting from 1, and the report's words for it.
fn find_stop(lines: Str, grid: Grid, nanometers: Str?, limit: Int?) -> (Int, Text)? {
  var left = try limit
  for number in 1..=grid.samples {
    (parts, rows) = sample(lines, grid, number - 1)
    fault = fault_of(parts, nanometers) else continue
    left -= 1
    if left > 0 { continue }

    var opening = "stopped at sample {number} of {grid.samples}: {fault} "
    for row in rows { opening.add("{row} ") }
    return (number, opening)
  }

  none
}

// What one aperture has seen so far. `ending` words its least clearance.
data Seen { clips: Int = 0, least: Ratio? = none, ending: Text = "" }

// Returns what apertures add to the report.
fn clipping(lines: Str, grid: Grid, samples: Int, nanometers: Str?) -> Text {
  if not lines.contains("aperture") and not lines.contains("iris") { return "" }

  var clear = 0, clipped = 0, by_line = Map<Int, Seen>()
  for number in 0..samples {
    (parts, rows) = sample(lines, grid, number)
    if drift_of(parts) is none { continue }

    var is_clear = true
    for at, part in parts {
      diameter = part.diameter else continue
      (walk_off, radius) = spot_at(parts, at, nanometers) else panic("it's stable")
      clearance = diameter.over(whole(2)).minus(walk_off).minus(read_decimal("1.5").times(radius))
      edit seen = by_line.get_or_insert(at + 1, Seen {})
      if clearance.top.sign() <= 0 {
        is_clear = false
        seen.clips += 1
      }

      if seen.least is some(held) and clearance.minus(held).top.sign() >= 0 { continue }
      seen.least = clearance
      seen.ending = "least clearance {clearance.printed()} mm at sample {number + 1}:"
      seen.ending.add(" walk-off {walk_off.printed()} mm, radius {radius.printed()} mm")
      for row in rows { seen.ending.add(" {row}") }
    }

    if is_clear { clear += 1 } else { clipped += 1 }
  }

  digits = (10_000 * clear / samples).zero_pad(3)
  percent = "{digits[..digits.size - 2]}.{digits[digits.size - 2..]}"
  var text = " yield {percent}%: {clear} clear, {clipped} clipped"
  for line, seen in by_line { text.add(" line {line} clips {seen.clips}, {seen.ending}") }
  text
}
