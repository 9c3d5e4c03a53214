// Reads a cavity from text that has a line for each element, such as `mirror 200 tilt -1..1`.
import system
import ./cavity { Amount, Aperture, Cavity, Element, Optic, Quantity, Range }
import ./fraction { Numeral }

pub table Problem | message: Str {
  unknown_element | "expected mirror, lens, gap or iris, and then its size"
  bad_radius      | "a mirror's radius must be flat or a number other than 0"
  bad_focus       | "a lens's focal length must be a number other than 0"
  negative_gap    | "a gap's length can't be negative"
  bad_amount      | "expected a number, or a range such as -0.5..0.5"
  backward_range  | "a range's low end must come first"
  bad_tolerance   | "expected tilt, offset or aperture, and then its value"
  repeated        | "tilt and offset may each be given only once"
  bad_diameter    | "an aperture's diameter must be one number above 0"
  second_aperture | "an element may have only one aperture, and an iris is one already"
  gap_aperture    | "a gap can't have an aperture, but an iris can go between two gaps"
  too_short       | "a cavity needs a mirror at each end"
  open_end        | "the first and last elements must be mirrors"
}

pub data Invalid { line: Int?, problem: Problem }

pub Invalid is Shown {
  fn text(self) -> LogLine {
    message = system.unquoted_line(@problem.message)
    if @line is some(line) { "line {line}: {message}" } else { message }
  }
}

pub fn parse(text: Str) -> Cavity {
  var elements = List<Element>(), lines = List<Int>(), ranges = List<Range>()
  var apertures = List<Aperture>()
  for index, content in text.trim_prefix("\u{feff}").lines() {
    line = index + 1
    words = content.cut('#').0.words().list()
    if words.is_empty() { continue }

    (element, opening) = parse_element(words, line, edit ranges) catch problem {
      fail Invalid { line, problem }
    }

    if opening is some(diameter) {
      apertures.push(Aperture { line, element: elements.size, diameter })
    }

    elements.push(element)
    lines.push(line)
  }

  if elements.size < 2 { fail Invalid { line: none, problem: :too_short } }
  for end in [0, elements.size - 1] {
    if elements[end].optic is not :mirror(_) {
      fail Invalid { line: lines[end], problem: :open_end }
    }
  }

  Cavity(elements, ranges, apertures)
}

// Also returns the diameter of the element's aperture, if it has one.
fn parse_element(words: [Str], line: Int, edit ranges: List<Range>) -> (Element, Numeral?) {
  var diameter: Numeral? = if words.first() == "iris" { parse_diameter(words) } else { none }
  [kind, size, ..] = words else fail Problem.unknown_element
  optic: Optic = match kind {
    "mirror" if size == "flat" => :mirror(none)
    "mirror" => :mirror(parse_nonzero(size) else fail Problem.bad_radius)
    "lens" => :lens(parse_nonzero(size) else fail Problem.bad_focus)
    "gap" => :gap(parse_amount(size, :length, line, edit ranges))
    "iris" => :iris
    else => fail Problem.unknown_element
  }

  var tilt: Amount? = none, offset: Amount? = none
  for pair in words[2..].chunks(2) {
    match pair {
      ["tilt", word] if tilt is none => tilt = parse_amount(word, :tilt, line, edit ranges)
      ["offset", word] if offset is none => offset = parse_amount(word, :offset, line, edit ranges)
      ["tilt" | "offset", _] => fail Problem.repeated
      ["aperture", ..] if optic is :gap(_) => fail Problem.gap_aperture
      ["aperture", ..] if diameter is none => diameter = parse_diameter(pair)
      ["aperture", ..] => fail Problem.second_aperture
      else => fail Problem.bad_tolerance
    }
  }

  element = Element {
    optic,
    tilt: tilt else :fixed(Numeral.zero()),
    offset: offset else :fixed(Numeral.zero()),
  }

  (element, diameter)
}

// Reads the number after `iris` or `aperture`, which is the first of these words.
fn parse_diameter(words: [Str]) -> Numeral {
  [_, word, ..] = words else fail Problem.bad_diameter
  Numeral.parse_positive(word) else fail Problem.bad_diameter
}

fn parse_nonzero(word: Str) -> Numeral? {
  number = try Numeral.parse(word)
  if number.float == 0.0 { none } else { number }
}

// Reads a number or LOW..HIGH. If its ends differ, it's added to `ranges`.
fn parse_amount(word: Str, quantity: Quantity, line: Int, edit ranges: List<Range>) -> Amount {
  // "0...5" could end in 5 or in .5.
  if word.contains("...") { fail Problem.bad_amount }

  (first, second) = word.cut_text("..")
  low = Numeral.parse(first) else fail Problem.bad_amount
  high = Numeral.parse(second else first) else fail Problem.bad_amount
  if low.exact.is_above(high.exact) { fail Problem.backward_range }
  if quantity == :length and low.exact.top.negative { fail Problem.negative_gap }
  if not high.exact.is_above(low.exact) { return :fixed(low) }

  // allow(slow-guard): the ends are compared once, as the file is read.
  ranges.push(Range { line, quantity, low, high })
  :swept(ranges.size - 1)
}
