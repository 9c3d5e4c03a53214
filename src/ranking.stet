// Which of a study's first `extent` samples is the worst by some gauge, for claims. This is rule 4
// in NOTES.md.
import ./estimate { Estimate, is_at_most, order_is_right }
import ./fraction { Ratio }
import ./rules
import ./study { Gauge, Study }

// The sample is a stable one of the sweep's. No stable one there goes farther, and no
// lower-numbered one goes as far.
pub spec fn is_worst(study: Study, extent: Int, gauge: Gauge, number: Int) -> Bool {
  opaque

  claim if result { study.is_stable(number) and number < extent }

  study.is_stable(number) and number < extent and every other in 0..extent {
    if study.is_stable(other) { holds_off(study, gauge, number, other) }
  }
}

// `other` goes no farther than `number`, and if it comes earlier, it falls short.
pub spec fn holds_off(study: Study, gauge: Gauge, number: Int, other: Int) -> Bool {
  opaque

  not study.distance(gauge, other).exceeds(study.distance(gauge, number))
    and (other >= number or study.distance(gauge, number).exceeds(study.distance(gauge, other)))
}

pub proof fn holding_off_chains(study: Study, gauge: Gauge, first: Int, second: Int, third: Int) {
  claim if holds_off(study, gauge, first, second) and holds_off(study, gauge, second, third) {
    holds_off(study, gauge, first, third)
  }
}

// Of two different samples, exactly one holds the other off.
proof fn one_holds_off(study: Study, gauge: Gauge, first: Int, second: Int) {
  claim holds_off(study, gauge, first, second) or holds_off(study, gauge, second, first)
  claim if holds_off(study, gauge, first, second) and holds_off(study, gauge, second, first) {
    first == second
  }
}

pub proof fn only_itself_holds_off_worst(
  study: Study,
  extent: Int,
  gauge: Gauge,
  number: Int,
  other: Int,
) {
  claim if is_worst(study, extent, gauge, number)
      and study.is_stable(other)
      and other < extent
      and holds_off(study, gauge, other, number) {
    other == number
  }
}

// Some stable sample of the sweep's goes at least this far, unless it's minus infinity.
pub spec fn is_reached(study: Study, extent: Int, gauge: Gauge, bar: F64) -> Bool {
  bar == -F64.infinity() or any number in 0..extent {
    study.is_stable(number) and is_at_most(bar, study.distance(gauge, number))
  }
}

pub proof fn least_is_reached(
  study: Study,
  extent: Int,
  gauge: Gauge,
  number: Int,
  estimate: Estimate,
) {
  require study.is_stable(number), number < extent, estimate.holds(study.distance(gauge, number))

  claim is_reached(study, extent, gauge, estimate.least())
}

// A bar that's reached never hides the worst sample.
pub proof fn worst_clears_bar(
  study: Study,
  extent: Int,
  gauge: Gauge,
  number: Int,
  estimate: Estimate,
  bar: F64,
) {
  require is_reached(study, extent, gauge, bar), estimate.holds(study.distance(gauge, number))

  claim if estimate.most() < bar { not is_worst(study, extent, gauge, number) }

  prove every other in 0..extent {
    if estimate.most() < bar and is_at_most(bar, study.distance(gauge, other)) {
      not holds_off(study, gauge, number, other)
    }
  } by {
    order_is_right(
      study.distance(gauge, number),
      estimate.most(),
      bar,
      study.distance(gauge, other),
    )
  }
}

// If any sample is stable, one is the worst.
pub proof fn some_sample_is_worst(study: Study, extent: Int, gauge: Gauge, stable: Int) {
  require study.is_stable(stable), stable < extent

  claim any number in 0..extent { is_worst(study, extent, gauge, number) }

  found = leader(study, gauge, stable, extent)
  unfold is_worst(study, extent, gauge, found)
  prove is_worst(study, extent, gauge, found)
}

// A stable sample that holds off all those below `end`. It's one of those, or else `stable`.
spec fn leader(study: Study, gauge: Gauge, stable: Int, end: Int) -> Int {
  require study.is_stable(stable), end >= 0
  decreases end

  claim study.is_stable(result) and (result == stable or result < end)
  claim every other in 0..end {
    if study.is_stable(other) { holds_off(study, gauge, result, other) }
  }

  if end == 0 { return stable }
  (held, rival) = (leader(study, gauge, stable, end - 1), end - 1)
  if not study.is_stable(rival) or holds_off(study, gauge, held, rival) { return held }

  proof one_holds_off(study, gauge, held, rival)
  proof one_holds_off(study, gauge, rival, rival)
  prove every other in 0..rival {
    if study.is_stable(other) { holds_off(study, gauge, rival, other) }
  } by {
    holding_off_chains(study, gauge, rival, held, other)
  }

  rival
}

// The sample is a stable one of the sweep's. No stable one there has less clearance at this
// aperture, and no lower-numbered one has as little.
pub spec fn is_tightest(study: Study, extent: Int, aperture: Size, number: Int) -> Bool {
  study.is_stable(number) and number < extent and every other in 0..extent {
    if study.is_stable(other) {
      not study.clearance(aperture, number).exceeds(study.clearance(aperture, other))
        and (other >= number
          or study.clearance(aperture, other).exceeds(study.clearance(aperture, number)))
    }
  }
}

pub proof fn farthest_is_tightest(study: Study, extent: Int, aperture: Size, number: Int) {
  require aperture < study.cavity.apertures.size

  claim if is_worst(study, extent, :reach(aperture), number) {
    is_tightest(study, extent, aperture, number)
  }

  spec diameter = study.cavity.apertures[aperture].diameter.exact.ratio()
  prove every other in 0..extent {
    if holds_off(study, :reach(aperture), number, other) {
      not study.clearance(aperture, number).exceeds(study.clearance(aperture, other))
        and (other >= number
          or study.clearance(aperture, other).exceeds(study.clearance(aperture, number)))
    }
  } by {
    (own, others) =
      (study.distance(:reach(aperture), number), study.distance(:reach(aperture), other))
    more_reach_is_less_clearance(diameter, own, others)
  }
}

proof fn more_reach_is_less_clearance(diameter: Ratio, first: Ratio, second: Ratio) {
  require diameter.bottom > 0

  claim first.exceeds(second)
    == rules.clearance(diameter, second).exceeds(rules.clearance(diameter, first))
}
