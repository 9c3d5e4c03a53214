// These tests run the real main on a simulated machine. So do those in command/, which has a file
// for each topic, and uses the helpers here.
import sim
import server/scenarios { CommandResult, run_command, start_command }
import ./helpers { draw_apertures, draw_cavity, draw_extreme_cavity, draw_study, draw_wavelength }
import ./model

// The beam settles opposite the far mirror's center of curvature, at offset + 200 mm * tilt.
const cavity = """
  mirror flat
  gap 100..250
  mirror 200  tilt -1..2  offset -0.1..0.1
  """

// The file named "in" holds that cavity.
pub fn with_tool(scene: fn()) {
  scenarios.run(main, autostart: false, files: [("in", cavity)], scene)
}

// Returns the report on a cavity that has semicolons between its lines.
pub fn report_on(lines: Str, options: Str) -> Text {
  result = run_command("- {options}", input: lines.replace(";", "\n"))
  expect result.exit_code == 0
  result.stdout
}

// The whole report has to be the expected one, however many tasks there are.
pub fn expect_report(lines: Str, options: Str, expected: Str) {
  tasks = each("", "--tasks 1", "--tasks 7")
  with_tool(() => { expect report_on(lines, "{options} {tasks}") == expected })
}

test "a grid's report names the worst sample and its settings" with scenarios {
  expected = """
    64 samples: 32 stable, 32 unstable
    worst drift 0.500000 mm at sample 61
      line 2  length  100.000000  mm    step 1 of 4
      line 3  tilt      2.000000  mrad  step 4 of 4
      line 3  offset    0.100000  mm    step 4 of 4

    """
  options = each("", "--tasks 1", "--tasks 5")
  with_tool(() => {
    expect run_command("in --grid 4 {options}")
      == CommandResult { stdout: expected, stderr: "0 of 64: 0 stable, 0 unstable\n" }
  })
}

test "drawn samples come from the grid, and are the same in every run" with scenarios {
  with_tool(() => {
    drawn = run_command("in --samples 2000 --grid 2").stdout
    expect drawn.starts_with("2,000 samples: ") and drawn.contains("worst drift 0.500000 mm")
    expect drawn == run_command("in --samples 2000 --grid 2 --tasks 3").stdout
    expect run_command("in --samples 10").stdout.contains(" of 101\n")
  })
}

test "comments and blank lines count as lines, and tabs and CR LF are allowed" with scenarios {
  lines = "# A HeNe tube.\r\n\r\nmirror flat  # The output coupler.\r\ngap\t240..260\r\n"
    + "mirror 600 offset -0.05..0.1 tilt 0.25\r\n"
  expected = """
    9 samples: 9 stable, 0 unstable
    worst drift 0.250000 mm at sample 7
      line 4  length  240.000000  mm  step 1 of 3
      line 5  offset    0.100000  mm  step 3 of 3

    """
  expect_report(lines, "--grid 3", expected)
}

test "a single step is the middle of each range, and a range with equal ends is fixed"
    with scenarios {
  lines = "mirror flat tilt 0.1..0.1; gap 90..110; mirror 200 tilt -0.000007..0 offset 0..0.5"
  expected = """
    1 sample: 1 stable, 0 unstable
    worst drift 0.259999 mm at sample 1
      line 2  length  100.000000  mm    step 1 of 1
      line 3  tilt     -0.000004  mrad  step 1 of 1
      line 3  offset    0.250000  mm    step 1 of 1

    """
  expect_report(lines, "--grid 1", expected)
}

test "a cavity with no ranges has one sample" with scenarios {
  expect_report(
    "mirror flat; gap 50; mirror 200 tilt 1",
    "--grid 9",
    "1 sample: 1 stable, 0 unstable\nworst drift 0.200000 mm at sample 1\n",
  )
}

test "with no stable sample, there's no worst drift" with scenarios {
  expect_report(
    "mirror flat tilt -1..1; gap 50; mirror flat",
    "--grid 3",
    "3 samples: 0 stable, 3 unstable\nno worst drift, since no sample is stable\n",
  )
}

test "a grid misses an unstable gap that's between its steps" with scenarios {
  expected = """
    10 samples: 10 stable, 0 unstable
    worst drift 0.001010 mm at sample 10
      line 2  length  101.000000  mm  step 10 of 10

    """
  expect_report("mirror 100 tilt 1; gap 99..101; mirror 100", "--grid 10 --stop-after 1", expected)
}

test "near the edge of stability, the worst drift depends on the steps" with scenarios {
  lines = "mirror flat tilt 0.5; gap 100; lens 150 offset 0.1; gap 280..380; "
    + "mirror 200 tilt -0.5 offset -0.1"
  expected = """
    1,001 samples: 700 stable, 301 unstable
    worst drift 562.375000 mm at sample 700
      line 4  length  349.900000  mm  step 700 of 1,001

    """
  with_tool(() => {
    expect report_on(lines, "--grid 25").contains("worst drift 16.750000 mm")
    expect report_on(lines, "--grid 101").contains("worst drift 56.125000 mm")
  })

  expect_report(lines, "--grid 1001", expected)
}

test "a report that nobody reads isn't a success" with scenarios {
  with_tool(() => {
    process = start_command("in --grid 2")
    process.close_output()
    expect process.wait_for_exit(1m) == 3
  })
}

fn expect_models_report(lines: Str, nanometers: Str? = none, limit: Int? = none) {
  grid = draw_study(lines).grid
  var options = "--grid {grid.size}"
  if grid.is_drawn { options.add(" --samples {grid.samples}") }
  if nanometers is some(word) { options.add(" --wavelength {word}") }
  if limit is some(count) { options.add(" --stop-after {count}") }
  with_tool(() => {
    expect (lines, options, report_on(lines, options).words().list().join(" "))
      == (lines, options, model.sweep(lines, grid, nanometers, limit).report)
  })
}

test "the report on any cavity is the model's, word for word" (_run: u32) with scenarios {
  expect_models_report(if Sim.below(2) == 0 { draw_cavity() } else { draw_extreme_cavity() })
}

test "the report on any cavity with apertures is the model's" (_run: u32) with scenarios {
  lines = if Sim.below(4) > 0 { draw_cavity() } else { draw_extreme_cavity() }
  expect_models_report(draw_apertures(lines), draw_wavelength())
}

test "the report on any cavity with --stop-after is the model's" (_run: u32) with scenarios {
  lines = if Sim.below(4) > 0 { draw_cavity() } else { draw_extreme_cavity() }
  limit = 1 + Sim.below(sim.one_of([1, 3, 30]))
  if Sim.below(2) == 0 {
    expect_models_report(lines, limit: limit)
  } else {
    expect_models_report(draw_apertures(lines), draw_wavelength(), limit)
  }
}
