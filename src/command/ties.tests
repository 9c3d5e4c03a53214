// Which sample is named, when several tie for the worst or nearly do.
import server/scenarios
import ../main { expect_report, report_on, with_tool }

test "a tie between gaps goes to the first" with scenarios {
  expected = """
    10,201 samples: 10,201 stable, 0 unstable
    worst drift 0.100000 mm at sample 1
      line 2  length  99.000000  mm    step 1 of 101
      line 3  tilt    -0.500000  mrad  step 1 of 101

    """
  expect_report("mirror flat; gap 99..101; mirror 200 tilt -0.5..0.5", "--grid 101", expected)
}

test "a tie between opposite offsets goes to the first" with scenarios {
  expected = """
    9 samples: 9 stable, 0 unstable
    worst drift 0.050000 mm at sample 1
      line 2  length  10.000000  mm  step 1 of 3
      line 3  offset  -0.050000  mm  step 1 of 3

    """
  expect_report("mirror flat; gap 10..210; mirror 500 offset -0.05..0.05", "--grid 3", expected)
}

test "a tie at the end of a range goes to the first gap" with scenarios {
  expected = """
    9 samples: 9 stable, 0 unstable
    worst drift 2.050000 mm at sample 3
      line 1  tilt     2.000000  mrad  step 3 of 3
      line 2  length  10.000000  mm    step 1 of 3

    """
  expect_report("mirror 1000 tilt -2..2; gap 10..10.1; mirror flat tilt 0.05", "--grid 3", expected)
}

test "a tie is found when both mirrors are misaligned" with scenarios {
  expected = """
    25 samples: 25 stable, 0 unstable
    worst drift 0.350000 mm at sample 1
      line 2  length  25.400000  mm    step 1 of 5
      line 3  tilt    -0.250000  mrad  step 1 of 5

    """
  expect_report(
    "mirror 200 tilt -1 offset -0.1; gap 25.4..74.4; mirror flat tilt -0.25..0.25",
    "--grid 5",
    expected,
  )
}

test "a tie goes to the first sample that's stable" with scenarios {
  expected = """
    51 samples: 39 stable, 12 unstable
    worst drift 0.100000 mm at sample 2
      line 2  length  5.000000  mm  step 2 of 51

    """
  expect_report("mirror flat; gap 0..250; mirror 200 tilt 0.5", "--grid 51", expected)
}

test "a tie between drawn samples goes to the first" with scenarios {
  with_tool(() => {
    expect report_on("mirror flat; gap 99..101; mirror 200 tilt 0.5", "--samples 3000")
      .contains("worst drift 0.100000 mm at sample 1\n")
  })
}

test "a drift that's larger beyond the printed decimals wins" with scenarios {
  expected = """
    10,201 samples: 10,201 stable, 0 unstable
    worst drift 0.100000 mm at sample 10,101
      line 2  length  99.000000  mm  step 1 of 101
      line 3  offset   0.100000  mm  step 101 of 101

    """
  expect_report(
    "mirror flat; gap 99..101; mirror 200 offset -0.1..0.1000001",
    "--grid 101",
    expected,
  )
}

test "a drift that's larger by less than a float can hold wins" with scenarios {
  with_tool(() => {
    lines = "mirror flat; gap 99..101; mirror 200 offset -0.1..0.1000000000000000000001"
    expect report_on(lines, "--grid 3").contains("worst drift 0.100000 mm at sample 7\n")
  })
}

test "a clearance that's less by less than a float can hold is the least" with scenarios {
  with_tool(() => {
    lines = "mirror flat; gap 99..101; iris 1 offset -0.1..0.1000000000000000000001; mirror 200"
    expect report_on(lines, "--grid 3").contains("least clearance 0.400000 mm at sample 7: ")
  })
}

test "samples tie if their radii do once they're rounded" with scenarios {
  // The radius is largest at the middle step, but only in its eighth decimal.
  with_tool(() => {
    expect report_on(
      "mirror flat aperture 1; gap 99.95..100.05; mirror 200",
      "--grid 3 --wavelength 1064",
    ).contains("least clearance 0.223951 mm at sample 1: walk-off 0.000000 mm, radius 0.184033 mm")
  })
}
