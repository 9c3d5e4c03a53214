import ./helpers { whole_study }

// The gaps are 64, 112 and 160, of which the last is too long. A stable sample drifts by its
// offset.
const cavity = "mirror flat; gap 64..160; mirror 128 offset -2..2"

test "the worst drift is the first of those that tie" {
  expect Tally.of(whole_study(cavity, 3), 0, 9)
    == Tally { finished: 9, stable: 6, unstable: 3, worst: Worst { number: 0, drift: 2.0 } }
}

test "unstable samples have no drift" {
  expect Tally.of(whole_study(cavity, 3), 2, 3) == Tally { finished: 1, unstable: 1 }
}

test "the totals are the same wherever the samples are split, and in either order" {
  study = whole_study(cavity, 3)
  split = each(0..10)
  (early, late) = (Tally.of(study, 0, split), Tally.of(study, split, 9))
  expect early.plus(late) == Tally.of(study, 0, 9)
  expect late.plus(early) == Tally.of(study, 0, 9)
}

test "a sample that overflows is named" {
  study = whole_study("mirror flat; gap 1e10; mirror 2e10 tilt 0..1e308", 2)
  expect Tally.of(study, 0, 2) fails Overflow { number: 1 }
}
