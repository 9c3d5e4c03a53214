// These tests run the real main on a simulated machine.
import server/scenarios { CommandResult, run_command, start_command }

// The beam settles opposite the far mirror's center of curvature, at offset + 200 mm * tilt.
const cavity = """
  mirror flat
  gap 100..250
  mirror 200  tilt -1..2  offset -0.1..0.1
  """

fn with_tool(scene: fn()) {
  scenarios.run(main, autostart: false, files: [("in", cavity)], scene)
}

fn refusal(exit_code: Int, message: Str) -> CommandResult {
  CommandResult { exit_code, stderr: "resonator: {message}\n" }
}

test "a grid's report names the worst sample and its settings" with scenarios {
  expected = """
    64 samples: 32 stable, 32 unstable
    worst drift 0.500000 mm at sample 61
      line 2  length  100.000000  mm    step 1 of 4
      line 3  tilt      2.000000  mrad  step 4 of 4
      line 3  offset    0.100000  mm    step 4 of 4

    """
  options = each("", "--tasks 1", "--tasks 5")
  with_tool(() => {
    expect run_command("in --grid 4 {options}")
      == CommandResult { stdout: expected, stderr: "0 of 64: 0 stable, 0 unstable\n" }
  })
}

test "drawn samples come from the grid, and are the same in every run" with scenarios {
  with_tool(() => {
    drawn = run_command("in --samples 2000 --grid 2").stdout
    expect drawn.starts_with("2,000 samples: ") and drawn.contains("worst drift 0.500000 mm")
    expect drawn == run_command("in --samples 2000 --grid 2 --tasks 3").stdout
    expect run_command("in --samples 10").stdout.contains(" of 101\n")
  })
}

test "a cavity with no ranges has one sample" with scenarios {
  with_tool(() => {
    expect run_command("- --grid 9", input: "mirror flat\ngap 50\nmirror 200 tilt 1").stdout
      == "1 sample: 1 stable, 0 unstable\nworst drift 0.200000 mm at sample 1\n"
  })
}

test "with no stable sample, there's no worst drift" with scenarios {
  with_tool(() => {
    result = run_command("- --grid 3", input: "mirror flat tilt -1..1\ngap 50\nmirror flat")
    expect result.exit_code == 0
    expect result.stdout
      == "3 samples: 0 stable, 3 unstable\nno worst drift, since no sample is stable\n"
  })
}

test "input that can't be used is refused" with scenarios {
  with_tool(() => {
    expect run_command("x --grid 2") == refusal(2, "\"x\": no such file or folder")
    expect run_command("- --grid 2", input: "mirror flat\ngap -1")
      == refusal(2, "line 2: a gap's length can't be negative")
    expect run_command("in --grid 3000000")
      == refusal(2, "3000000 steps in each of 3 ranges are too many combinations; add --samples")
  })
}

test "a wrong command line is refused" with scenarios {
  arguments = each(
    "in",
    "--grid 2",
    "in --grid 0",
    "in --samples -1",
    "in --grid 2 --tasks 257",
    "in --grid 2 --interval 0s",
  )
  with_tool(() => {
    result = run_command(arguments)
    expect (result.exit_code, result.stdout) == (2, "")
  })
}

test "a sweep that overflows prints no report" with scenarios {
  with_tool(() => {
    result = run_command("- --grid 2", input: "mirror flat\ngap 1e10\nmirror 2e10 tilt 0..1e308")
    expect (result.exit_code, result.stdout) == (1, "")
    expect result.stderr.ends_with("resonator: the numbers in sample 2 overflow\n")
  })
}

test "a report that nobody reads isn't a success" with scenarios {
  with_tool(() => {
    process = start_command("in --grid 2")
    process.close_output()
    expect process.wait_for_exit(1m) == 3
  })
}
