// What apertures add to the report.
import server/scenarios
import ../main { expect_report, report_on, with_tool }

test "a beam that just touches an aperture is clipped" with scenarios {
  lines = "mirror flat tilt -0.5..0.5; gap 900; mirror 1000 aperture 1"
  expected = """
    5 samples: 5 stable, 0 unstable
    worst drift 0.050000 mm at sample 1
      line 1  tilt  -0.500000  mrad  step 1 of 5
    yield 60.00%: 3 clear, 2 clipped
    line 3 clips 2, least clearance 0.000000 mm at sample 1: walk-off 0.500000 mm, radius 0.000000 mm
      line 1  tilt  -0.500000  mrad  step 1 of 5

    """
  expect_report(lines, "--grid 5", expected)
}

test "a wavelength gives the beam a radius" with scenarios {
  lines = "mirror flat tilt -0.5..0.5; gap 900; mirror 1000 aperture 3.8"
  expected = """
    5 samples: 5 stable, 0 unstable
    worst drift 0.050000 mm at sample 1
      line 1  tilt  -0.500000  mrad  step 1 of 5
    yield 60.00%: 3 clear, 2 clipped
    line 3 clips 2, least clearance -0.111987 mm at sample 1: walk-off 0.500000 mm, radius 1.007991 mm
      line 1  tilt  -0.500000  mrad  step 1 of 5

    """
  expect_report(lines, "--grid 5 --wavelength 1064", expected)
}

test "a clearance of exactly 0 clips, and the least bit more doesn't" with scenarios {
  // The beam is 0.5 mm off center, and at 1064 nm its radius is 1.007991 mm once it's rounded.
  (diameter, options, expected) = each(
    ("1", "", "0.00%: 0 clear, 1 clipped"),
    ("1.0000000000000000000001", "", "100.00%: 1 clear, 0 clipped"),
    ("4.023973", "--wavelength 1064", "0.00%: 0 clear, 1 clipped"),
    ("4.0239730000000000000001", "--wavelength 1064", "100.00%: 1 clear, 0 clipped"),
  )
  with_tool(() => {
    lines = "mirror flat tilt 0.5; gap 900; mirror 1000 aperture {diameter}"
    expect report_on(lines, "--grid 1 {options}").contains("\nyield {expected}\n")
  })
}

test "each aperture counts what it clips, whether or not another does too" with scenarios {
  lines = "mirror flat aperture 2 offset -0.5..1; gap 50; iris 1.5 offset -0.6; gap 50; mirror 200 tilt 0..2"
  expected = """
    9 samples: 9 stable, 0 unstable
    worst drift 0.400000 mm at sample 7
      line 1  offset  -0.500000  mm    step 1 of 3
      line 5  tilt     2.000000  mrad  step 3 of 3
    yield 22.22%: 2 clear, 7 clipped
    line 1 clips 1, least clearance 0.000000 mm at sample 3: walk-off 1.000000 mm, radius 0.000000 mm
      line 1  offset  1.000000  mm    step 3 of 3
      line 5  tilt    0.000000  mrad  step 1 of 3
    line 3 clips 6, least clearance -0.250000 mm at sample 7: walk-off 1.000000 mm, radius 0.000000 mm
      line 1  offset  -0.500000  mm    step 1 of 3
      line 5  tilt     2.000000  mrad  step 3 of 3

    """
  expect_report(lines, "--grid 3", expected)
}

test "a folded cavity clips at its fold and at its far end" with scenarios {
  lines = "mirror flat tilt -0.2..0.2; gap 150; mirror 800 tilt 0..0.3 aperture 1.4; "
    + "gap 100..140; lens -4000 offset 0.05; gap 60; mirror -5000 aperture 1.3"
  expected = """
    27 samples: 27 stable, 0 unstable
    worst drift 0.350409 mm at sample 9
      line 1  tilt      0.200000  mrad  step 3 of 3
      line 3  tilt      0.300000  mrad  step 3 of 3
      line 4  length  100.000000  mm    step 1 of 3
    yield 44.44%: 12 clear, 15 clipped
    line 3 clips 15, least clearance -0.273143 mm at sample 27: walk-off 0.379185 mm, radius 0.395972 mm
      line 1  tilt      0.200000  mrad  step 3 of 3
      line 3  tilt      0.300000  mrad  step 3 of 3
      line 4  length  140.000000  mm    step 3 of 3
    line 7 clips 10, least clearance -0.190244 mm at sample 9: walk-off 0.360975 mm, radius 0.319513 mm
      line 1  tilt      0.200000  mrad  step 3 of 3
      line 3  tilt      0.300000  mrad  step 3 of 3
      line 4  length  100.000000  mm    step 1 of 3

    """
  expect_report(lines, "--grid 3 --wavelength 1030", expected)
}

test "unstable samples lower the yield, and have no clearance" with scenarios {
  lines = "mirror flat aperture 1; gap 100..250; mirror 200 aperture 1.2 tilt 0.5"
  expected = """
    7 samples: 4 stable, 3 unstable
    worst drift 0.100000 mm at sample 1
      line 2  length  100.000000  mm  step 1 of 7
    yield 57.14%: 4 clear, 0 clipped
    line 1 clips 0, least clearance 0.187113 mm at sample 1: walk-off 0.100000 mm, radius 0.141925 mm
      line 2  length  100.000000  mm  step 1 of 7
    line 3 clips 0, least clearance 0.010291 mm at sample 4: walk-off 0.100000 mm, radius 0.326473 mm
      line 2  length  175.000000  mm  step 4 of 7

    """
  expect_report(lines, "--grid 7 --wavelength 632.8", expected)
}

test "with no stable sample, only the yield is added" with scenarios {
  expected = """
    3 samples: 0 stable, 3 unstable
    no worst drift, since no sample is stable
    yield 0.00%: 0 clear, 0 clipped

    """
  expect_report(
    "mirror flat aperture 5; gap 200..300; mirror 200",
    "--grid 3 --wavelength 1064",
    expected,
  )
}

test "a report with apertures is the same for any number of tasks" with scenarios {
  lines = "mirror flat tilt -0.5..0.5; gap 100; lens 150 offset -0.1..0.1 aperture 2.5; "
    + "gap 280..380; mirror 200 tilt -0.5..0.5 offset -0.1..0.1 aperture 6"
  expected = """
    16,807 samples: 12,005 stable, 4,802 unstable
    worst drift 16.750000 mm at sample 245
      line 1  tilt      0.500000  mrad  step 7 of 7
      line 3  offset    0.100000  mm    step 7 of 7
      line 4  length  346.666667  mm    step 5 of 7
      line 5  tilt     -0.500000  mrad  step 1 of 7
      line 5  offset   -0.100000  mm    step 1 of 7
    yield 48.02%: 8,071 clear, 3,934 clipped
    line 3 clips 3,934, least clearance -16.448356 mm at sample 245: walk-off 16.800000 mm, radius 0.598904 mm
      line 1  tilt      0.500000  mrad  step 7 of 7
      line 3  offset    0.100000  mm    step 7 of 7
      line 4  length  346.666667  mm    step 5 of 7
      line 5  tilt     -0.500000  mrad  step 1 of 7
      line 5  offset   -0.100000  mm    step 1 of 7
    line 5 clips 2,112, least clearance -20.586833 mm at sample 245: walk-off 22.400000 mm, radius 0.791222 mm
      line 1  tilt      0.500000  mrad  step 7 of 7
      line 3  offset    0.100000  mm    step 7 of 7
      line 4  length  346.666667  mm    step 5 of 7
      line 5  tilt     -0.500000  mrad  step 1 of 7
      line 5  offset   -0.100000  mm    step 1 of 7

    """
  expect_report(lines, "--grid 7 --wavelength 1064", expected)
}
