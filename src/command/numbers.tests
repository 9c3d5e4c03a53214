// Numbers that floats would get wrong: on the edge of stability, out of range, or rounded twice.
import server/scenarios
import ../main { expect_report, report_on, with_tool }

test "only the confocal step is unstable, however close its neighbors are" with scenarios {
  with_tool(() => {
    expect report_on("mirror 100; gap 99.999999..100.000001; mirror 100", "--grid 21")
      .starts_with("21 samples: 20 stable, 1 unstable\n")
  })
}

test "a range is swept even if floats can't tell its ends apart" with scenarios {
  with_tool(() => {
    expect report_on("mirror 100; gap 100..100.000000000000001; mirror 100", "--grid 3")
      .starts_with("3 samples: 2 stable, 1 unstable\n")
  })
}

test "a sample whose half-trace rounds to 1 has its exact drift" with scenarios {
  expect_report(
    "mirror flat; gap 1e-18; mirror 200 tilt 0.5",
    "--grid 1",
    "1 sample: 1 stable, 0 unstable\nworst drift 0.100000 mm at sample 1\n",
  )
}

test "a drift that's too large for a float is printed in full" with scenarios {
  with_tool(() => {
    expect report_on("mirror flat; gap 1e10; mirror 2e10 tilt 0..1e308", "--grid 2")
      .contains("worst drift 2{"0".repeat(315)}.000000 mm at sample 2\n")
  })
}

test "a sample whose rays outgrow the floats is counted like any other" with scenarios {
  with_tool(() => {
    guide = "mirror flat; {"gap 49..51; lens 5; ".repeat(200)}mirror flat"
    expect report_on(guide, "--samples 5").starts_with("5 samples: 0 stable, 5 unstable\n")
    expect report_on("mirror 200; gap 100..1e200; mirror 200 offset 3", "--grid 3")
      .starts_with("3 samples: 1 stable, 2 unstable\nworst drift 2.000000 mm at sample 1\n")
  })
}

test "a printed drift is rounded once, from the exact one" with scenarios {
  // The first three drift by exactly half of the last printed decimal more than a round number.
  (far_mirror, expected) = each(
    ("50.5 tilt 0.025", "0.001263"),
    ("200 offset 0.0000025", "0.000003"),
    ("200 offset 0.0000035", "0.000004"),
    ("200 offset 123456789012.123456", "123456789012.123456"),
  )
  expect_report(
    "mirror flat; gap 10; mirror {far_mirror}",
    "--grid 1",
    "1 sample: 1 stable, 0 unstable\nworst drift {expected} mm at sample 1\n",
  )
}

test "a printed setting is rounded once, from the exact one" with scenarios {
  (range, expected) = each(("0..0.000007", "0.000004"), ("-0.000007..0", "-0.000004"))
  with_tool(() => {
    expect report_on("mirror flat; gap 10; mirror 200 tilt {range}", "--grid 1")
      .ends_with("  line 3  tilt  {expected}  mrad  step 1 of 1\n")
  })
}

test "a step that's exactly zero is printed without a sign" with scenarios {
  with_tool(() => {
    expect report_on("mirror flat; gap 10; mirror 200 tilt -0.9..0.3", "--grid 5 --samples 1")
      .ends_with("  line 3  tilt  0.000000  mrad  step 4 of 5\n")
  })
}

test "minus zero is zero" with scenarios {
  with_tool(() => {
    expect report_on("mirror flat; gap 50; mirror 200 tilt 1 offset -0.1..-0", "--grid 2")
      .ends_with("  line 3  offset  0.000000  mm  step 2 of 2\n")
  })
}
