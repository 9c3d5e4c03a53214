import ./contest { Worst }
import ./helpers { nearest_float, tally_of, tied_cavity, whole_study }

test "the worst drift is the first of those that tie" {
  study = whole_study(tied_cavity, 3)
  first = Worst { number: 0, distance: study.exact_distance(:drift, 0) }
  expect nearest_float(first.distance) == 2.0
  expect tally_of(study, 0, 9)
    == Tally { finished: 9, stable: 6, unstable: 3, clear: 6, worst: first }
}

test "unstable samples have no drift" {
  expect tally_of(whole_study(tied_cavity, 3), 2, 3) == Tally { finished: 1, unstable: 1 }
}

test "the totals are the same wherever the samples are split, and in either order" {
  study = whole_study(tied_cavity, 3)
  split = each(0..10)
  (early, late) = (tally_of(study, 0, split), tally_of(study, split, 9))
  expect early.plus(late) == tally_of(study, 0, 9)
  expect late.plus(early) == tally_of(study, 0, 9)
}

test "a sample whose drift overflows can be the worst" {
  study = whole_study("mirror flat; gap 1e10; mirror 2e10 tilt 0..1e308", 2)
  expect tally_of(study, 0, 2).worst?.number == 1
}

test "a drift that's just too large for a float is kept exactly" {
  study = whole_study("mirror flat; gap 0.25; mirror 4 offset 1.7976931348623158e308 tilt 3e293", 1)
  worst = tally_of(study, 0, 1).worst else panic("it's stable")
  expect worst.distance.to_fixed(1) == "1797693134862315812{"0".repeat(290)}.0"
}
