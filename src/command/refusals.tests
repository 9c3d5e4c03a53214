// Files and options that can't be used.
import server/scenarios { CommandResult, run_command }
import ../main { with_tool }

fn refusal(message: Str) -> CommandResult {
  CommandResult { exit_code: 2, stderr: "resonator: {message}\n" }
}

test "input that can't be used is refused" with scenarios {
  with_tool(() => {
    expect run_command("x --grid 2") == refusal("\"x\": no such file or folder")
    expect run_command("- --grid 2", input: "mirror flat\ngap -1")
      == refusal("line 2: a gap's length can't be negative")
    expect run_command("in --grid 3000000")
      == refusal("3000000 steps in each of 3 ranges are too many combinations; add --samples")
  })
}

test "an unknown word is refused with the words that would do" with scenarios {
  with_tool(() => {
    expect run_command("- --grid 3", input: "mirror flat\ngap 100\nirs 3\nmirror 200\n")
      == refusal("line 3: expected mirror, lens, gap or iris, and then its size")
    expect run_command("- --grid 3", input: "mirror flat\ngap 100\nmirror 200 aperure 3\n")
      == refusal("line 3: expected tilt, offset or aperture, and then its value")
  })
}

test "a number that's too small for a float isn't taken for zero" with scenarios {
  length = each("1e-400", "-1e-400", "0..1e-400")
  with_tool(() => {
    expect run_command("- --grid 3", input: "mirror flat\ngap {length}\nmirror 200")
      == refusal("line 2: expected a number, or a range such as -0.5..0.5")
  })
}

test "a gap can't have an aperture" with scenarios {
  with_tool(() => {
    expect run_command("- --grid 3", input: "mirror flat\ngap 100 aperture 3\nmirror 200\n")
      == refusal("line 2: a gap can't have an aperture, but an iris can go between two gaps")
  })
}

test "a refusal's line number counts blank lines" with scenarios {
  input = "mirror flat\n\ngap 100.000000000000001..100\nmirror 200\n"
  with_tool(() => {
    expect run_command("- --grid 3", input: input)
      == refusal("line 3: a range's low end must come first")
  })
}

test "a range is backward even if floats can't tell its ends apart" with scenarios {
  with_tool(() => {
    expect run_command("- --grid 3", input: "mirror 100\ngap 100.000000000000001..100\nmirror 100")
      == refusal("line 2: a range's low end must come first")
  })
}

test "the first grid that's too large to count is refused" with scenarios {
  // 2,097,152 cubed is 2^63.
  input = "mirror flat tilt -1..1\ngap 99..101\nmirror 200 tilt -1..1\n"
  with_tool(() => {
    expect run_command("- --grid 2097152", input: input)
      == refusal("2097152 steps in each of 3 ranges are too many combinations; add --samples")
  })
}

test "a wrong command line is refused" with scenarios {
  arguments = each(
    "in",
    "--grid 2",
    "in --grid 0",
    "in --samples -1",
    "in --grid 2 --tasks 257",
    "in --grid 2 --interval 0s",
  )
  with_tool(() => {
    result = run_command(arguments)
    expect (result.exit_code, result.stdout) == (2, "")
  })
}

test "a wavelength needs an aperture" with scenarios {
  with_tool(() => {
    expect run_command("- --grid 3 --wavelength 1064", input: "mirror flat\ngap 100\nmirror 200\n")
      == refusal("--wavelength needs an aperture or an iris in the file")
  })
}

test "a wavelength is a number above 0" with scenarios {
  word = each("0", "-0", "-1064", "red", "nan", "inf", "1e400", "1e-400", "500..600")
  with_tool(() => {
    expect run_command("- --grid 3 --wavelength {word}", input: "mirror flat\niris 1\nmirror 200")
      == refusal("--wavelength must be a number above 0")
  })
}

test "--stop-after takes a whole number, 1 or more" with scenarios {
  word = each("0", "-0", "-1", "-99999999999999999999", "1.5", "1e3", "+", "1,000", "few")
  with_tool(() => {
    expect run_command("in --grid 3 --stop-after {word}")
      == refusal("--stop-after must be a whole number, 1 or more")
  })
}
