import sim
import ./helpers { numeral }

test "every part of the format is read" {
  text = """
    # A comment, and then a blank line.

    mirror flat  offset 0.25  tilt -1..1.5  # The output coupler.
    gap 90..110
    lens -1.5e2  offset -.1..+.1  tilt 2..2
    gap 0  tilt 3
    mirror 200
    """
  expect parse(text)
    == Cavity(
      elements: [
        Element { optic: :mirror(none), tilt: :swept(0), offset: :fixed(numeral(0.25)) },
        Element { optic: :gap(:swept(1)) },
        Element { optic: :lens(numeral(-150.0)), tilt: :fixed(numeral(2.0)), offset: :swept(2) },
        Element { optic: :gap(:fixed(numeral(0.0))), tilt: :fixed(numeral(3.0)) },
        Element { optic: :mirror(numeral(200.0)) },
      ],
      ranges: [
        Range { line: 3, quantity: :tilt, low: numeral(-1.0), high: numeral(1.5) },
        Range { line: 4, quantity: :length, low: numeral(90.0), high: numeral(110.0) },
        Range { line: 5, quantity: :offset, low: numeral(-0.1), high: numeral(0.1) },
      ],
    )
}

test "an aperture may come before, between or after a tilt and an offset" {
  words = each(
    "aperture 2.5 tilt 1 offset 0..1",
    "tilt 1 aperture 2.5 offset 0..1",
    "tilt 1 offset 0..1 aperture 2.5",
  )
  optic = each("mirror flat", "mirror 200", "lens 50")
  cavity = parse("mirror flat\n\n{optic} {words}\nmirror flat")
  expect cavity.apertures == [Aperture { line: 3, element: 1, diameter: numeral(2.5) }]
  expect cavity.elements == parse("mirror flat\n{optic} tilt 1 offset 0..1\nmirror flat").elements
}

test "an iris is an aperture, and takes a tilt and an offset" {
  cavity = parse("mirror flat aperture 9\niris 1.5 offset -1..1 tilt 2\nmirror flat")
  expect cavity.elements[1]
    == Element { optic: :iris, tilt: :fixed(numeral(2.0)), offset: :swept(0) }
  expect cavity.apertures == [
    Aperture { line: 1, element: 0, diameter: numeral(9.0) },
    Aperture { line: 2, element: 1, diameter: numeral(1.5) },
  ]
}

test "a file from Windows reads the same" {
  expect parse("\u{feff}mirror flat\r\ngap\t5\r\nmirror 9\r\n")
    == parse("mirror flat\ngap 5\nmirror 9")
}

fn refusal(text: Str) -> Invalid? {
  _ = parse(text) catch invalid { return invalid }
  none
}

const mistakes: List<(Text, Problem)> = [
  ("prism 5", :unknown_element),
  ("mirror", :unknown_element),
  ("mirror 0", :bad_radius),
  ("mirror inf", :bad_radius),
  ("lens flat", :bad_focus),
  ("lens -0", :bad_focus),
  ("gap -1", :negative_gap),
  ("gap -1..5", :negative_gap),
  ("gap nan", :bad_amount),
  ("gap 1e999", :bad_amount),
  ("gap 1..", :bad_amount),
  ("gap 0...5", :bad_amount),
  ("gap 1..2..3", :bad_amount),
  ("lens 5 tilt 1..-1", :backward_range),
  ("lens 5 tilt", :bad_tolerance),
  ("lens 5 length 1", :bad_tolerance),
  ("lens 5 tilt 1 offset 1 tilt 2", :repeated),
  ("lens 5 aperture", :bad_diameter),
  ("lens 5 aperture 0", :bad_diameter),
  ("lens 5 aperture -1", :bad_diameter),
  ("lens 5 aperture 1..2", :bad_diameter),
  ("lens 5 aperture 2..2", :bad_diameter),
  ("mirror 5 aperture inf", :bad_diameter),
  ("mirror 5 aperture tilt 1", :bad_diameter),
  ("iris", :bad_diameter),
  ("iris -0", :bad_diameter),
  ("iris 1e-400", :bad_diameter),
  ("iris 1..2", :bad_diameter),
  ("lens 5 aperture 1 tilt 1 aperture 1", :second_aperture),
  ("iris 1 aperture 1", :second_aperture),
  ("gap 1 aperture 1", :gap_aperture),
]

test "a mistake is reported with its line" {
  (line, problem) = mistakes[each(0..mistakes.size)]
  expect refusal("mirror flat\n\n{line}\nmirror flat") == Invalid { line: 3, problem }
}

test "a cavity has a mirror at each end" {
  expect parse(each("", "mirror flat")) fails Invalid { line: none, problem: :too_short }
  expect parse("gap 1\nmirror 5") fails Invalid { line: some(1), problem: :open_end }
  expect parse("iris 1\nmirror 5") fails Invalid { line: some(1), problem: :open_end }
  expect parse("mirror 5\niris 1") fails Invalid { line: some(2), problem: :open_end }
  expect parse("mirror 5\nlens 1\n# end") fails Invalid { line: some(2), problem: :open_end }
}

test "the order of a range's ends goes by all of their decimals" (_run: u32) {
  // The ends differ at most in their last digit, which may be far beyond a float's precision.
  digits = "{1 + Sim.below(999)}.{sim.one_of(["0", "3", "9"]).repeat(Sim.below(40))}"
  (first, second, exponent) = (Sim.below(3), Sim.below(3), sim.one_of([0, 0, -320, -5, 300]))
  sign = sim.one_of(["", "-"])
  range = "{sign}{digits}{first}e{exponent}..{sign}{digits}{second}e{exponent}"
  text = "mirror flat {sim.one_of(["tilt", "offset"])} {range}\nmirror flat"
  rise = if sign == "-" { first - second } else { second - first }
  if rise < 0 {
    expect (range, refusal(text)) == (range, some(Invalid { line: 1, problem: :backward_range }))
  } else {
    expect (range, parse(text).ranges.size) == (range, rise.sign())
  }
}
