// Sweeps with --stop-after.
import server/scenarios { run_command }
import ../main { expect_report, report_on, with_tool }

test "a sweep stops at the first sample that's unstable" with scenarios {
  expected = """
    stopped at sample 3 of 5: unstable
      line 2  length  200.000000  mm  step 3 of 5
    3 samples: 2 stable, 1 unstable
    worst drift 0.100000 mm at sample 1
      line 2  length  150.000000  mm  step 1 of 5

    """
  expect_report(
    "mirror flat; gap 150..250; mirror 200 tilt 0.5",
    "--grid 5 --stop-after 1",
    expected,
  )
}

test "a sweep stops at the first sample that's clipped" with scenarios {
  expected = """
    stopped at sample 1 of 5: clipped
      line 1  tilt  -0.500000  mrad  step 1 of 5
    1 sample: 1 stable, 0 unstable
    worst drift 0.050000 mm at sample 1
      line 1  tilt  -0.500000  mrad  step 1 of 5
    yield 0.00%: 0 clear, 1 clipped
    line 3 clips 1, least clearance -0.111987 mm at sample 1: walk-off 0.500000 mm, radius 1.007991 mm
      line 1  tilt  -0.500000  mrad  step 1 of 5

    """
  expect_report(
    "mirror flat tilt -0.5..0.5; gap 900; mirror 1000 aperture 3.8",
    "--grid 5 --wavelength 1064 --stop-after 1",
    expected,
  )
}

test "unstable and clipped samples count together toward the stop" with scenarios {
  expected = """
    stopped at sample 5 of 9: unstable
      line 2  length  200.000000  mm    step 2 of 3
      line 3  tilt      0.000000  mrad  step 2 of 3
    5 samples: 2 stable, 3 unstable
    worst drift 0.200000 mm at sample 1
      line 2  length  100.000000  mm    step 1 of 3
      line 3  tilt     -1.000000  mrad  step 1 of 3
    yield 20.00%: 1 clear, 1 clipped
    line 3 clips 1, least clearance -0.050000 mm at sample 1: walk-off 0.200000 mm, radius 0.000000 mm
      line 2  length  100.000000  mm    step 1 of 3
      line 3  tilt     -1.000000  mrad  step 1 of 3

    """
  expect_report(
    "mirror flat; gap 100..300; mirror 200 tilt -1..1 aperture 0.3",
    "--grid 3 --stop-after 4",
    expected,
  )
}

test "a stop at the very last sample is still reported" with scenarios {
  expected = """
    stopped at sample 5 of 5: clipped
      line 1  tilt  0.500000  mrad  step 5 of 5
    5 samples: 5 stable, 0 unstable
    worst drift 0.050000 mm at sample 1
      line 1  tilt  -0.500000  mrad  step 1 of 5
    yield 60.00%: 3 clear, 2 clipped
    line 3 clips 2, least clearance -0.111987 mm at sample 1: walk-off 0.500000 mm, radius 1.007991 mm
      line 1  tilt  -0.500000  mrad  step 1 of 5

    """
  expect_report(
    "mirror flat tilt -0.5..0.5; gap 900; mirror 1000 aperture 3.8",
    "--grid 5 --wavelength 1064 --stop-after 2",
    expected,
  )
}

test "a stopped sweep doesn't work through the rest" with scenarios {
  expected = """
    stopped at sample 2 of 1,000,300,030,001: unstable
      line 1  tilt     -0.999800  mrad  step 2 of 10,001
      line 2  length  250.000000  mm    step 1 of 10,001
      line 3  tilt     -1.000000  mrad  step 1 of 10,001
    2 samples: 0 stable, 2 unstable
    no worst drift, since no sample is stable

    """
  expect_report(
    "mirror flat tilt -1..1; gap 250..300; mirror 200 tilt -1..1",
    "--grid 10001 --stop-after 2",
    expected,
  )
}

test "if too few samples fail, the report is the usual one" with scenarios {
  expected = """
    5 samples: 2 stable, 3 unstable
    worst drift 0.100000 mm at sample 1
      line 2  length  150.000000  mm  step 1 of 5

    """
  expect_report(
    "mirror flat; gap 150..250; mirror 200 tilt 0.5",
    "--grid 5 --stop-after 4",
    expected,
  )
}

test "a limit may be of any size" with scenarios {
  word = each("9223372036854775807", "9223372036854775808", "+99999999999999999999")
  with_tool(() => {
    expect run_command("in --grid 4 --stop-after {word}") == run_command("in --grid 4")
  })
}

test "a limit that's too large for an Int is never reached, though a sample fails" with scenarios {
  lines = "mirror 100 tilt 1; gap 99.999999..100.000001; mirror 100"
  expected = """
    21 samples: 20 stable, 1 unstable
    worst drift 0.000000 mm at sample 21
      line 2  length  100.000001  mm  step 21 of 21

    """
  expect_report(lines, "--grid 21 --stop-after 99999999999999999999", expected)
}

test "a draw that repeats one sample stops at the Nth repeat" with scenarios {
  // Its clearance is exactly 0, and the stop is past the first full batch.
  lines = "mirror flat; gap 99..101; mirror 200 tilt 0..1 aperture 0.2"
  expected = """
    stopped at sample 1,200 of 5,000: clipped
      line 2  length  100.000000  mm    step 1 of 1
      line 3  tilt      0.500000  mrad  step 1 of 1
    1,200 samples: 1,200 stable, 0 unstable
    worst drift 0.100000 mm at sample 1
      line 2  length  100.000000  mm    step 1 of 1
      line 3  tilt      0.500000  mrad  step 1 of 1
    yield 0.00%: 0 clear, 1,200 clipped
    line 3 clips 1,200, least clearance 0.000000 mm at sample 1: walk-off 0.100000 mm, radius 0.000000 mm
      line 2  length  100.000000  mm    step 1 of 1
      line 3  tilt      0.500000  mrad  step 1 of 1

    """
  expect_report(lines, "--grid 1 --samples 5000 --stop-after 1200", expected)
}

test "a stop among drawn samples gives the report on just that many" with scenarios {
  with_tool(() => {
    stopped = run_command("in --samples 1000000000 --stop-after 300").stdout.lines()
    ["stopped", "at", "sample", count, "of", "1,000,000,000:", "unstable"] =
      stopped[0].words().list() else panic("it stops")
    expect stopped[4].ends_with(" 300 unstable")
    expect stopped[4..] == run_command("in --samples {count}").stdout.lines()[..]
  })
}

test "a stopped draw's yield rests only on the samples up to the stop" with scenarios {
  lines = "mirror flat tilt -0.5..0.5; gap 450; iris 3 offset -0.1..0.1; gap 450; "
    + "mirror 1000 aperture 3.8"
  with_tool(() => {
    expect report_on(lines, "--samples 1000000 --wavelength 1064 --stop-after 1")
      .contains("yield 91.66%: 11 clear, 1 clipped\n")
  })
}
