// These tests run the real main on a simulated machine.
import sim
import server/scenarios { CommandResult, run_command, start_command }
import ./helpers { draw_apertures, draw_cavity, draw_extreme_cavity, draw_study, draw_wavelength }
import ./model

// The beam settles opposite the far mirror's center of curvature, at offset + 200 mm * tilt.
const cavity = """
  mirror flat
  gap 100..250
  mirror 200  tilt -1..2  offset -0.1..0.1
  """

fn with_tool(scene: fn()) {
  scenarios.run(main, autostart: false, files: [("in", cavity)], scene)
}

// Returns the report on a cavity that has semicolons between its lines.
fn report_on(lines: Str, options: Str) -> Text {
  result = run_command("- {options}", input: lines.replace(";", "\n"))
  expect result.exit_code == 0
  result.stdout
}

// The whole report has to be the expected one, however many tasks there are.
fn expect_report(lines: Str, options: Str, expected: Str) {
  tasks = each("", "--tasks 1", "--tasks 7")
  with_tool(() => { expect report_on(lines, "{options} {tasks}") == expected })
}

fn refusal(exit_code: Int, message: Str) -> CommandResult {
  CommandResult { exit_code, stderr: "resonator: {message}\n" }
}

test "a grid's report names the worst sample and its settings" with scenarios {
  expected = """
    64 samples: 32 stable, 32 unstable
    worst drift 0.500000 mm at sample 61
      line 2  length  100.000000  mm    step 1 of 4
      line 3  tilt      2.000000  mrad  step 4 of 4
      line 3  offset    0.100000  mm    step 4 of 4

    """
  options = each("", "--tasks 1", "--tasks 5")
  with_tool(() => {
    expect run_command("in --grid 4 {options}")
      == CommandResult { stdout: expected, stderr: "0 of 64: 0 stable, 0 unstable\n" }
  })
}

test "drawn samples come from the grid, and are the same in every run" with scenarios {
  with_tool(() => {
    drawn = run_command("in --samples 2000 --grid 2").stdout
    expect drawn.starts_with("2,000 samples: ") and drawn.contains("worst drift 0.500000 mm")
    expect drawn == run_command("in --samples 2000 --grid 2 --tasks 3").stdout
    expect run_command("in --samples 10").stdout.contains(" of 101\n")
  })
}

fn expect_models_report(lines: Str, nanometers: Str? = none, limit: Int? = none) {
  grid = draw_study(lines).grid
  var options = "--grid {grid.size}"
  if grid.is_drawn { options.add(" --samples {grid.samples}") }
  if nanometers is some(word) { options.add(" --wavelength {word}") }
  if limit is some(count) { options.add(" --stop-after {count}") }
  with_tool(() => {
    expect (lines, options, report_on(lines, options).words().list().join(" "))
      == (lines, options, model.sweep(lines, grid, nanometers, limit).report)
  })
}

test "the report on any cavity is the model's, word for word" (_run: u32) with scenarios {
  expect_models_report(if Sim.below(2) == 0 { draw_cavity() } else { draw_extreme_cavity() })
}

test "the report on any cavity with apertures is the model's" (_run: u32) with scenarios {
  lines = if Sim.below(4) > 0 { draw_cavity() } else { draw_extreme_cavity() }
  expect_models_report(draw_apertures(lines), draw_wavelength())
}

test "the report on any cavity with --stop-after is the model's" (_run: u32) with scenarios {
  lines = if Sim.below(4) > 0 { draw_cavity() } else { draw_extreme_cavity() }
  limit = 1 + Sim.below(sim.one_of([1, 3, 30]))
  if Sim.below(2) == 0 {
    expect_models_report(lines, limit: limit)
  } else {
    expect_models_report(draw_apertures(lines), draw_wavelength(), limit)
  }
}

test "a tie between gaps goes to the first" with scenarios {
  expected = """
    10,201 samples: 10,201 stable, 0 unstable
    worst drift 0.100000 mm at sample 1
      line 2  length  99.000000  mm    step 1 of 101
      line 3  tilt    -0.500000  mrad  step 1 of 101

    """
  expect_report("mirror flat; gap 99..101; mirror 200 tilt -0.5..0.5", "--grid 101", expected)
}

test "a tie between opposite offsets goes to the first" with scenarios {
  expected = """
    9 samples: 9 stable, 0 unstable
    worst drift 0.050000 mm at sample 1
      line 2  length  10.000000  mm  step 1 of 3
      line 3  offset  -0.050000  mm  step 1 of 3

    """
  expect_report("mirror flat; gap 10..210; mirror 500 offset -0.05..0.05", "--grid 3", expected)
}

test "a tie at the end of a range goes to the first gap" with scenarios {
  expected = """
    9 samples: 9 stable, 0 unstable
    worst drift 2.050000 mm at sample 3
      line 1  tilt     2.000000  mrad  step 3 of 3
      line 2  length  10.000000  mm    step 1 of 3

    """
  expect_report("mirror 1000 tilt -2..2; gap 10..10.1; mirror flat tilt 0.05", "--grid 3", expected)
}

test "a tie is found when both mirrors are misaligned" with scenarios {
  expected = """
    25 samples: 25 stable, 0 unstable
    worst drift 0.350000 mm at sample 1
      line 2  length  25.400000  mm    step 1 of 5
      line 3  tilt    -0.250000  mrad  step 1 of 5

    """
  expect_report(
    "mirror 200 tilt -1 offset -0.1; gap 25.4..74.4; mirror flat tilt -0.25..0.25",
    "--grid 5",
    expected,
  )
}

test "a tie goes to the first sample that's stable" with scenarios {
  expected = """
    51 samples: 39 stable, 12 unstable
    worst drift 0.100000 mm at sample 2
      line 2  length  5.000000  mm  step 2 of 51

    """
  expect_report("mirror flat; gap 0..250; mirror 200 tilt 0.5", "--grid 51", expected)
}

test "a drift that's larger beyond the printed decimals wins" with scenarios {
  expected = """
    10,201 samples: 10,201 stable, 0 unstable
    worst drift 0.100000 mm at sample 10,101
      line 2  length  99.000000  mm  step 1 of 101
      line 3  offset   0.100000  mm  step 101 of 101

    """
  expect_report(
    "mirror flat; gap 99..101; mirror 200 offset -0.1..0.1000001",
    "--grid 101",
    expected,
  )
}

test "a drift that's larger by less than a float can hold wins" with scenarios {
  with_tool(() => {
    lines = "mirror flat; gap 99..101; mirror 200 offset -0.1..0.1000000000000000000001"
    expect report_on(lines, "--grid 3").contains("worst drift 0.100000 mm at sample 7\n")
  })
}

test "a tie between drawn samples goes to the first" with scenarios {
  with_tool(() => {
    expect report_on("mirror flat; gap 99..101; mirror 200 tilt 0.5", "--samples 3000")
      .contains("worst drift 0.100000 mm at sample 1\n")
  })
}

test "only the confocal step is unstable, however close its neighbors are" with scenarios {
  with_tool(() => {
    expect report_on("mirror 100; gap 99.999999..100.000001; mirror 100", "--grid 21")
      .starts_with("21 samples: 20 stable, 1 unstable\n")
  })
}

test "a range is swept even if floats can't tell its ends apart" with scenarios {
  with_tool(() => {
    expect report_on("mirror 100; gap 100..100.000000000000001; mirror 100", "--grid 3")
      .starts_with("3 samples: 2 stable, 1 unstable\n")
    expect run_command("- --grid 3", input: "mirror 100\ngap 100.000000000000001..100\nmirror 100")
      == refusal(2, "line 2: a range's low end must come first")
  })
}

test "a sample whose half-trace rounds to 1 has its exact drift" with scenarios {
  expect_report(
    "mirror flat; gap 1e-18; mirror 200 tilt 0.5",
    "--grid 1",
    "1 sample: 1 stable, 0 unstable\nworst drift 0.100000 mm at sample 1\n",
  )
}

test "a printed drift is rounded once, from the exact one" with scenarios {
  // The first three drift by exactly half of the last printed decimal more than a round number.
  (far_mirror, expected) = each(
    ("50.5 tilt 0.025", "0.001263"),
    ("200 offset 0.0000025", "0.000003"),
    ("200 offset 0.0000035", "0.000004"),
    ("200 offset 123456789012.123456", "123456789012.123456"),
  )
  expect_report(
    "mirror flat; gap 10; mirror {far_mirror}",
    "--grid 1",
    "1 sample: 1 stable, 0 unstable\nworst drift {expected} mm at sample 1\n",
  )
}

test "a printed setting is rounded once, from the exact one" with scenarios {
  (range, expected) = each(("0..0.000007", "0.000004"), ("-0.000007..0", "-0.000004"))
  with_tool(() => {
    expect report_on("mirror flat; gap 10; mirror 200 tilt {range}", "--grid 1")
      .ends_with("  line 3  tilt  {expected}  mrad  step 1 of 1\n")
  })
}

test "a step that's exactly zero is printed without a sign" with scenarios {
  with_tool(() => {
    expect report_on("mirror flat; gap 10; mirror 200 tilt -0.9..0.3", "--grid 5 --samples 1")
      .ends_with("  line 3  tilt  0.000000  mrad  step 4 of 5\n")
  })
}

test "a number that's too small for a float isn't taken for zero" with scenarios {
  length = each("1e-400", "-1e-400", "0..1e-400")
  with_tool(() => {
    expect run_command("- --grid 3", input: "mirror flat\ngap {length}\nmirror 200")
      == refusal(2, "line 2: expected a number, or a range such as -0.5..0.5")
  })
}

test "minus zero is zero" with scenarios {
  with_tool(() => {
    expect report_on("mirror flat; gap 50; mirror 200 tilt 1 offset -0.1..-0", "--grid 2")
      .ends_with("  line 3  offset  0.000000  mm  step 2 of 2\n")
  })
}

test "a cavity with no ranges has one sample" with scenarios {
  expect_report(
    "mirror flat; gap 50; mirror 200 tilt 1",
    "--grid 9",
    "1 sample: 1 stable, 0 unstable\nworst drift 0.200000 mm at sample 1\n",
  )
}

test "with no stable sample, there's no worst drift" with scenarios {
  expect_report(
    "mirror flat tilt -1..1; gap 50; mirror flat",
    "--grid 3",
    "3 samples: 0 stable, 3 unstable\nno worst drift, since no sample is stable\n",
  )
}

test "input that can't be used is refused" with scenarios {
  with_tool(() => {
    expect run_command("x --grid 2") == refusal(2, "\"x\": no such file or folder")
    expect run_command("- --grid 2", input: "mirror flat\ngap -1")
      == refusal(2, "line 2: a gap's length can't be negative")
    expect run_command("in --grid 3000000")
      == refusal(2, "3000000 steps in each of 3 ranges are too many combinations; add --samples")
  })
}

test "an unknown word is refused with the words that would do" with scenarios {
  with_tool(() => {
    expect run_command("- --grid 3", input: "mirror flat\ngap 100\nirs 3\nmirror 200\n")
      == refusal(2, "line 3: expected mirror, lens, gap or iris, and then its size")
    expect run_command("- --grid 3", input: "mirror flat\ngap 100\nmirror 200 aperure 3\n")
      == refusal(2, "line 3: expected tilt, offset or aperture, and then its value")
  })
}

test "a wrong command line is refused" with scenarios {
  arguments = each(
    "in",
    "--grid 2",
    "in --grid 0",
    "in --samples -1",
    "in --grid 2 --tasks 257",
    "in --grid 2 --interval 0s",
  )
  with_tool(() => {
    result = run_command(arguments)
    expect (result.exit_code, result.stdout) == (2, "")
  })
}

test "a drift that's too large for a float is printed in full" with scenarios {
  with_tool(() => {
    expect report_on("mirror flat; gap 1e10; mirror 2e10 tilt 0..1e308", "--grid 2")
      .contains("worst drift 2{"0".repeat(315)}.000000 mm at sample 2\n")
  })
}

test "a sample whose rays outgrow the floats is counted like any other" with scenarios {
  with_tool(() => {
    guide = "mirror flat; {"gap 49..51; lens 5; ".repeat(200)}mirror flat"
    expect report_on(guide, "--samples 5").starts_with("5 samples: 0 stable, 5 unstable\n")
    expect report_on("mirror 200; gap 100..1e200; mirror 200 offset 3", "--grid 3")
      .starts_with("3 samples: 1 stable, 2 unstable\nworst drift 2.000000 mm at sample 1\n")
  })
}

test "a report that nobody reads isn't a success" with scenarios {
  with_tool(() => {
    process = start_command("in --grid 2")
    process.close_output()
    expect process.wait_for_exit(1m) == 3
  })
}

test "a clearance of exactly 0 clips, and the least bit more doesn't" with scenarios {
  // The beam is 0.5 mm off center, and at 1064 nm its radius is 1.007991 mm once it's rounded.
  (diameter, options, expected) = each(
    ("1", "", "0.00%: 0 clear, 1 clipped"),
    ("1.0000000000000000000001", "", "100.00%: 1 clear, 0 clipped"),
    ("4.023973", "--wavelength 1064", "0.00%: 0 clear, 1 clipped"),
    ("4.0239730000000000000001", "--wavelength 1064", "100.00%: 1 clear, 0 clipped"),
  )
  with_tool(() => {
    lines = "mirror flat tilt 0.5; gap 900; mirror 1000 aperture {diameter}"
    expect report_on(lines, "--grid 1 {options}").contains("\nyield {expected}\n")
  })
}

test "with no stable sample, only the yield is added" with scenarios {
  expected = """
    3 samples: 0 stable, 3 unstable
    no worst drift, since no sample is stable
    yield 0.00%: 0 clear, 0 clipped

    """
  expect_report(
    "mirror flat aperture 5; gap 200..300; mirror 200",
    "--grid 3 --wavelength 1064",
    expected,
  )
}

test "a gap can't have an aperture" with scenarios {
  with_tool(() => {
    expect run_command("- --grid 3", input: "mirror flat\ngap 100 aperture 3\nmirror 200\n")
      == refusal(2, "line 2: a gap can't have an aperture, but an iris can go between two gaps")
  })
}

test "a wavelength needs an aperture" with scenarios {
  with_tool(() => {
    expect run_command("- --grid 3 --wavelength 1064", input: "mirror flat\ngap 100\nmirror 200\n")
      == refusal(2, "--wavelength needs an aperture or an iris in the file")
  })
}

test "a wavelength is a number above 0" with scenarios {
  word = each("0", "-0", "-1064", "red", "nan", "inf", "1e400", "1e-400", "500..600")
  with_tool(() => {
    expect run_command("- --grid 3 --wavelength {word}", input: "mirror flat\niris 1\nmirror 200")
      == refusal(2, "--wavelength must be a number above 0")
  })
}

test "a beam that just touches an aperture is clipped" with scenarios {
  lines = "mirror flat tilt -0.5..0.5; gap 900; mirror 1000 aperture 1"
  expected = """
    5 samples: 5 stable, 0 unstable
    worst drift 0.050000 mm at sample 1
      line 1  tilt  -0.500000  mrad  step 1 of 5
    yield 60.00%: 3 clear, 2 clipped
    line 3 clips 2, least clearance 0.000000 mm at sample 1: walk-off 0.500000 mm, radius 0.000000 mm
      line 1  tilt  -0.500000  mrad  step 1 of 5

    """
  expect_report(lines, "--grid 5", expected)
}

test "a wavelength gives the beam a radius" with scenarios {
  lines = "mirror flat tilt -0.5..0.5; gap 900; mirror 1000 aperture 3.8"
  expected = """
    5 samples: 5 stable, 0 unstable
    worst drift 0.050000 mm at sample 1
      line 1  tilt  -0.500000  mrad  step 1 of 5
    yield 60.00%: 3 clear, 2 clipped
    line 3 clips 2, least clearance -0.111987 mm at sample 1: walk-off 0.500000 mm, radius 1.007991 mm
      line 1  tilt  -0.500000  mrad  step 1 of 5

    """
  expect_report(lines, "--grid 5 --wavelength 1064", expected)
}

test "each aperture counts what it clips, whether or not another does too" with scenarios {
  lines = "mirror flat aperture 2 offset -0.5..1; gap 50; iris 1.5 offset -0.6; gap 50; mirror 200 tilt 0..2"
  expected = """
    9 samples: 9 stable, 0 unstable
    worst drift 0.400000 mm at sample 7
      line 1  offset  -0.500000  mm    step 1 of 3
      line 5  tilt     2.000000  mrad  step 3 of 3
    yield 22.22%: 2 clear, 7 clipped
    line 1 clips 1, least clearance 0.000000 mm at sample 3: walk-off 1.000000 mm, radius 0.000000 mm
      line 1  offset  1.000000  mm    step 3 of 3
      line 5  tilt    0.000000  mrad  step 1 of 3
    line 3 clips 6, least clearance -0.250000 mm at sample 7: walk-off 1.000000 mm, radius 0.000000 mm
      line 1  offset  -0.500000  mm    step 1 of 3
      line 5  tilt     2.000000  mrad  step 3 of 3

    """
  expect_report(lines, "--grid 3", expected)
}

test "unstable samples lower the yield, and have no clearance" with scenarios {
  lines = "mirror flat aperture 1; gap 100..250; mirror 200 aperture 1.2 tilt 0.5"
  expected = """
    7 samples: 4 stable, 3 unstable
    worst drift 0.100000 mm at sample 1
      line 2  length  100.000000  mm  step 1 of 7
    yield 57.14%: 4 clear, 0 clipped
    line 1 clips 0, least clearance 0.187113 mm at sample 1: walk-off 0.100000 mm, radius 0.141925 mm
      line 2  length  100.000000  mm  step 1 of 7
    line 3 clips 0, least clearance 0.010291 mm at sample 4: walk-off 0.100000 mm, radius 0.326473 mm
      line 2  length  175.000000  mm  step 4 of 7

    """
  expect_report(lines, "--grid 7 --wavelength 632.8", expected)
}

test "a report with apertures is the same for any number of tasks" with scenarios {
  lines = "mirror flat tilt -0.5..0.5; gap 100; lens 150 offset -0.1..0.1 aperture 2.5; "
    + "gap 280..380; mirror 200 tilt -0.5..0.5 offset -0.1..0.1 aperture 6"
  expected = """
    16,807 samples: 12,005 stable, 4,802 unstable
    worst drift 16.750000 mm at sample 245
      line 1  tilt      0.500000  mrad  step 7 of 7
      line 3  offset    0.100000  mm    step 7 of 7
      line 4  length  346.666667  mm    step 5 of 7
      line 5  tilt     -0.500000  mrad  step 1 of 7
      line 5  offset   -0.100000  mm    step 1 of 7
    yield 48.02%: 8,071 clear, 3,934 clipped
    line 3 clips 3,934, least clearance -16.448356 mm at sample 245: walk-off 16.800000 mm, radius 0.598904 mm
      line 1  tilt      0.500000  mrad  step 7 of 7
      line 3  offset    0.100000  mm    step 7 of 7
      line 4  length  346.666667  mm    step 5 of 7
      line 5  tilt     -0.500000  mrad  step 1 of 7
      line 5  offset   -0.100000  mm    step 1 of 7
    line 5 clips 2,112, least clearance -20.586833 mm at sample 245: walk-off 22.400000 mm, radius 0.791222 mm
      line 1  tilt      0.500000  mrad  step 7 of 7
      line 3  offset    0.100000  mm    step 7 of 7
      line 4  length  346.666667  mm    step 5 of 7
      line 5  tilt     -0.500000  mrad  step 1 of 7
      line 5  offset   -0.100000  mm    step 1 of 7

    """
  expect_report(lines, "--grid 7 --wavelength 1064", expected)
}

test "a clearance that's less by less than a float can hold is the least" with scenarios {
  with_tool(() => {
    lines = "mirror flat; gap 99..101; iris 1 offset -0.1..0.1000000000000000000001; mirror 200"
    expect report_on(lines, "--grid 3").contains("least clearance 0.400000 mm at sample 7: ")
  })
}

test "samples tie if their radii do once they're rounded" with scenarios {
  // The radius is largest at the middle step, but only in its eighth decimal.
  with_tool(() => {
    expect report_on(
      "mirror flat aperture 1; gap 99.95..100.05; mirror 200",
      "--grid 3 --wavelength 1064",
    ).contains("least clearance 0.223951 mm at sample 1: walk-off 0.000000 mm, radius 0.184033 mm")
  })
}

test "a sweep stops at the first sample that's unstable" with scenarios {
  expected = """
    stopped at sample 3 of 5: unstable
      line 2  length  200.000000  mm  step 3 of 5
    3 samples: 2 stable, 1 unstable
    worst drift 0.100000 mm at sample 1
      line 2  length  150.000000  mm  step 1 of 5

    """
  expect_report(
    "mirror flat; gap 150..250; mirror 200 tilt 0.5",
    "--grid 5 --stop-after 1",
    expected,
  )
}

test "a sweep stops at the first sample that's clipped" with scenarios {
  expected = """
    stopped at sample 1 of 5: clipped
      line 1  tilt  -0.500000  mrad  step 1 of 5
    1 sample: 1 stable, 0 unstable
    worst drift 0.050000 mm at sample 1
      line 1  tilt  -0.500000  mrad  step 1 of 5
    yield 0.00%: 0 clear, 1 clipped
    line 3 clips 1, least clearance -0.111987 mm at sample 1: walk-off 0.500000 mm, radius 1.007991 mm
      line 1  tilt  -0.500000  mrad  step 1 of 5

    """
  expect_report(
    "mirror flat tilt -0.5..0.5; gap 900; mirror 1000 aperture 3.8",
    "--grid 5 --wavelength 1064 --stop-after 1",
    expected,
  )
}

test "unstable and clipped samples count together toward the stop" with scenarios {
  expected = """
    stopped at sample 5 of 9: unstable
      line 2  length  200.000000  mm    step 2 of 3
      line 3  tilt      0.000000  mrad  step 2 of 3
    5 samples: 2 stable, 3 unstable
    worst drift 0.200000 mm at sample 1
      line 2  length  100.000000  mm    step 1 of 3
      line 3  tilt     -1.000000  mrad  step 1 of 3
    yield 20.00%: 1 clear, 1 clipped
    line 3 clips 1, least clearance -0.050000 mm at sample 1: walk-off 0.200000 mm, radius 0.000000 mm
      line 2  length  100.000000  mm    step 1 of 3
      line 3  tilt     -1.000000  mrad  step 1 of 3

    """
  expect_report(
    "mirror flat; gap 100..300; mirror 200 tilt -1..1 aperture 0.3",
    "--grid 3 --stop-after 4",
    expected,
  )
}

test "a stop at the very last sample is still reported" with scenarios {
  expected = """
    stopped at sample 5 of 5: clipped
      line 1  tilt  0.500000  mrad  step 5 of 5
    5 samples: 5 stable, 0 unstable
    worst drift 0.050000 mm at sample 1
      line 1  tilt  -0.500000  mrad  step 1 of 5
    yield 60.00%: 3 clear, 2 clipped
    line 3 clips 2, least clearance -0.111987 mm at sample 1: walk-off 0.500000 mm, radius 1.007991 mm
      line 1  tilt  -0.500000  mrad  step 1 of 5

    """
  expect_report(
    "mirror flat tilt -0.5..0.5; gap 900; mirror 1000 aperture 3.8",
    "--grid 5 --wavelength 1064 --stop-after 2",
    expected,
  )
}

test "if too few samples fail, the report is the usual one" with scenarios {
  expected = """
    5 samples: 2 stable, 3 unstable
    worst drift 0.100000 mm at sample 1
      line 2  length  150.000000  mm  step 1 of 5

    """
  expect_report(
    "mirror flat; gap 150..250; mirror 200 tilt 0.5",
    "--grid 5 --stop-after 4",
    expected,
  )
}

test "a stopped sweep doesn't work through the rest" with scenarios {
  expected = """
    stopped at sample 2 of 1,000,300,030,001: unstable
      line 1  tilt     -0.999800  mrad  step 2 of 10,001
      line 2  length  250.000000  mm    step 1 of 10,001
      line 3  tilt     -1.000000  mrad  step 1 of 10,001
    2 samples: 0 stable, 2 unstable
    no worst drift, since no sample is stable

    """
  expect_report(
    "mirror flat tilt -1..1; gap 250..300; mirror 200 tilt -1..1",
    "--grid 10001 --stop-after 2",
    expected,
  )
}

test "a stop among drawn samples gives the report on just that many" with scenarios {
  with_tool(() => {
    stopped = run_command("in --samples 1000000000 --stop-after 300").stdout.lines()
    ["stopped", "at", "sample", count, "of", "1,000,000,000:", "unstable"] =
      stopped[0].words().list() else panic("it stops")
    expect stopped[4].ends_with(" 300 unstable")
    expect stopped[4..] == run_command("in --samples {count}").stdout.lines()[..]
  })
}

test "--stop-after takes a whole number, 1 or more" with scenarios {
  word = each("0", "-0", "-1", "-99999999999999999999", "1.5", "1e3", "+", "1,000", "few")
  with_tool(() => {
    expect run_command("in --grid 3 --stop-after {word}")
      == refusal(2, "--stop-after must be a whole number, 1 or more")
  })
}

test "a limit may be of any size" with scenarios {
  word = each("9223372036854775807", "9223372036854775808", "+99999999999999999999")
  with_tool(() => {
    expect run_command("in --grid 4 --stop-after {word}") == run_command("in --grid 4")
  })
}

test "a stopped draw's yield rests only on the samples up to the stop" with scenarios {
  lines = "mirror flat tilt -0.5..0.5; gap 450; iris 3 offset -0.1..0.1; gap 450; "
    + "mirror 1000 aperture 3.8"
  with_tool(() => {
    expect report_on(lines, "--samples 1000000 --wavelength 1064 --stop-after 1")
      .contains("yield 91.66%: 11 clear, 1 clipped\n")
  })
}

test "a grid misses an unstable gap that's between its steps" with scenarios {
  expected = """
    10 samples: 10 stable, 0 unstable
    worst drift 0.001010 mm at sample 10
      line 2  length  101.000000  mm  step 10 of 10

    """
  expect_report("mirror 100 tilt 1; gap 99..101; mirror 100", "--grid 10 --stop-after 1", expected)
}

test "near the edge of stability, the worst drift depends on the steps" with scenarios {
  lines = "mirror flat tilt 0.5; gap 100; lens 150 offset 0.1; gap 280..380; "
    + "mirror 200 tilt -0.5 offset -0.1"
  expected = """
    1,001 samples: 700 stable, 301 unstable
    worst drift 562.375000 mm at sample 700
      line 4  length  349.900000  mm  step 700 of 1,001

    """
  with_tool(() => {
    expect report_on(lines, "--grid 25").contains("worst drift 16.750000 mm")
    expect report_on(lines, "--grid 101").contains("worst drift 56.125000 mm")
  })

  expect_report(lines, "--grid 1001", expected)
}
