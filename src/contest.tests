import ./helpers { nearest_float, tied_cavity, whole_study }

test "samples can be ranked by their reach at an aperture, as by their drift" {
  // The offsets are -2, 0 and 2, so the last is the farthest from this aperture's center.
  study = whole_study("mirror flat aperture 9 offset -1; gap 64; mirror 128 offset -2..2", 3)
  reaches =
    List.filled_by(3, number => Candidate { number, estimate: study.estimate_reaches(number)[0] })
  worst = worst_among(study, :reach(0), reaches, bar: 0.0) else panic("they're stable")
  expect (worst.number, nearest_float(worst.distance)) == (2, some(3.0))
}

test "only samples that may be the worst need exact drifts" {
  candidates = stable_samples(whole_study(tied_cavity, 3), 0, 9)
  expect contenders(candidates, bar: 0.0).sorted() == [0, 1, 6, 7]
  expect contenders(candidates, bar: 3.0).size == 1

  aligned = whole_study("mirror flat; gap 64..100; mirror 128", 9)
  expect contenders(stable_samples(aligned, 0, 9), bar: 0.0) == [0]
}
