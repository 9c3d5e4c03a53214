// Which of a study's samples is the worst, for claims. This is rule 4 in NOTES.md.
import ./estimate { Estimate, is_at_most, order_is_right }
import ./study { Study }

// The sample is stable, no stable one drifts more, and no lower-numbered one drifts as much.
pub spec fn is_worst(study: Study, number: Int) -> Bool {
  opaque

  claim if result { study.is_stable(number) }

  study.is_stable(number) and every other in 0..study.grid.samples {
    if study.is_stable(other) { holds_off(study, number, other) }
  }
}

// `other` doesn't drift more than `number`, and if it comes earlier, it drifts less.
pub spec fn holds_off(study: Study, number: Int, other: Int) -> Bool {
  opaque

  not study.drift(other).exceeds(study.drift(number))
    and (other >= number or study.drift(number).exceeds(study.drift(other)))
}

pub proof fn holding_off_chains(study: Study, first: Int, second: Int, third: Int) {
  claim if holds_off(study, first, second) and holds_off(study, second, third) {
    holds_off(study, first, third)
  }
}

// Of two different samples, exactly one holds the other off.
proof fn one_holds_off(study: Study, first: Int, second: Int) {
  claim holds_off(study, first, second) or holds_off(study, second, first)
  claim if holds_off(study, first, second) and holds_off(study, second, first) { first == second }
}

pub proof fn only_itself_holds_off_worst(study: Study, number: Int, other: Int) {
  claim if is_worst(study, number) and study.is_stable(other) and holds_off(study, other, number) {
    other == number
  }
}

// Some stable sample drifts at least this much, unless it's minus infinity.
pub spec fn is_reached(study: Study, bar: F64) -> Bool {
  bar == -F64.infinity() or any number in 0..study.grid.samples {
    study.is_stable(number) and is_at_most(bar, study.drift(number))
  }
}

// Such a bar never hides the worst sample.
pub proof fn worst_clears_bar(study: Study, number: Int, estimate: Estimate, bar: F64) {
  require is_reached(study, bar), estimate.holds(study.drift(number))

  claim if estimate.most() < bar { not is_worst(study, number) }

  prove every other in 0..study.grid.samples {
    if estimate.most() < bar and is_at_most(bar, study.drift(other)) {
      not holds_off(study, number, other)
    }
  } by {
    order_is_right(study.drift(number), estimate.most(), bar, study.drift(other))
  }
}

// If any sample is stable, one is the worst.
pub proof fn some_sample_is_worst(study: Study, stable: Int) {
  require study.is_stable(stable)

  claim any number in 0..study.grid.samples { is_worst(study, number) }

  found = leader(study, stable, study.grid.samples)
  unfold is_worst(study, found)
  prove is_worst(study, found)
}

// A stable sample that holds off all those below `end`, given any stable one to start from.
spec fn leader(study: Study, start: Int, end: Int) -> Int {
  require study.is_stable(start), 0 <= end <= study.grid.samples
  decreases end

  claim study.is_stable(result)
  claim every other in 0..end {
    if study.is_stable(other) { holds_off(study, result, other) }
  }

  if end == 0 { return start }
  (held, rival) = (leader(study, start, end - 1), end - 1)
  if not study.is_stable(rival) or holds_off(study, held, rival) { return held }

  proof one_holds_off(study, held, rival)
  proof one_holds_off(study, rival, rival)
  prove every other in 0..rival {
    if study.is_stable(other) { holds_off(study, rival, other) }
  } by {
    holding_off_chains(study, rival, held, other)
  }

  rival
}
