import ./helpers { tally_of, whole_study }

test "with an aperture, running totals count the clear and the clipped" {
  study = whole_study("mirror flat tilt -0.5..0.5; gap 900; mirror 1000 aperture 1", 5)
  expect progress(study, tally_of(study, 0, 0))
    == "0 of 5: 0 stable, 0 unstable, 0 clear, 0 clipped"
  expect progress(study, tally_of(study, 0, 4))
    == "4 of 5: 4 stable, 0 unstable, 3 clear, 1 clipped, worst drift 0.050000 mm"
}

test "without one, they don't" {
  study = whole_study("mirror flat tilt -0.5..0.5; gap 900; mirror 1000", 5)
  expect progress(study, tally_of(study, 0, 4))
    == "4 of 5: 4 stable, 0 unstable, worst drift 0.050000 mm"
}

test percent {
  0, 7                                 => "0.00%"
  2, 3                                 => "66.66%"
  1, 2000                              => "0.05%"
  29, 100                              => "29.00%"
  7, 7                                 => "100.00%"
  Int.max_value() - 1, Int.max_value() => "99.99%"
}
