// Which of a span's samples is the worst by some gauge, for claims. This is rule 4 in NOTES.md.
import ./estimate { Estimate, is_at_most, order_is_right }
import ./fraction { Ratio }
import ./grid { Span }
import ./rules
import ./study { Gauge, Study }

// The sample is a stable one of the span's. No stable one there goes farther, and no lower-numbered
// one goes as far.
pub spec fn is_worst(study: Study, span: Span, gauge: Gauge, number: Int) -> Bool {
  opaque

  claim if result { study.is_stable(number) and span.has(number) }

  study.is_stable(number) and span.has(number) and every other in span.start..span.end {
    if study.is_stable(other) { holds_off(study, gauge, number, other) }
  }
}

// `other` goes no farther than `number`, and if it comes earlier, it falls short.
pub spec fn holds_off(study: Study, gauge: Gauge, number: Int, other: Int) -> Bool {
  opaque

  not study.distance(gauge, other).exceeds(study.distance(gauge, number))
    and (other >= number or study.distance(gauge, number).exceeds(study.distance(gauge, other)))
}

pub proof fn holding_off_chains(study: Study, gauge: Gauge, first: Int, second: Int, third: Int) {
  claim if holds_off(study, gauge, first, second) and holds_off(study, gauge, second, third) {
    holds_off(study, gauge, first, third)
  }
}

// Of two different samples, exactly one holds the other off.
proof fn one_holds_off(study: Study, gauge: Gauge, first: Int, second: Int) {
  claim holds_off(study, gauge, first, second) or holds_off(study, gauge, second, first)
  claim if holds_off(study, gauge, first, second) and holds_off(study, gauge, second, first) {
    first == second
  }
}

pub proof fn only_itself_holds_off_worst(
  study: Study,
  span: Span,
  gauge: Gauge,
  number: Int,
  other: Int,
) {
  claim if is_worst(study, span, gauge, number)
      and study.is_stable(other)
      and span.has(other)
      and holds_off(study, gauge, other, number) {
    other == number
  }
}

// Some stable sample in the span goes at least this far, unless it's minus infinity.
pub spec fn is_reached(study: Study, span: Span, gauge: Gauge, bar: F64) -> Bool {
  bar == -F64.infinity() or any number in span.start..span.end {
    study.is_stable(number) and is_at_most(bar, study.distance(gauge, number))
  }
}

pub proof fn least_is_reached(
  study: Study,
  span: Span,
  gauge: Gauge,
  number: Int,
  estimate: Estimate,
) {
  require study.is_stable(number), span.has(number), estimate.holds(study.distance(gauge, number))

  claim is_reached(study, span, gauge, estimate.least())
}

// A bar for each gauge, in the search for the worst of `span`.
pub data Bars { span: Span, drift: F64, reaches: List<F64> }

// Returns bars that rule out no sample.
pub fn Bars.new(study: Study, span: Span) -> Bars {
  lowest = -F64.infinity()
  Bars { span, drift: lowest, reaches: List.filled(study.cavity.apertures.size, lowest) }
}

pub spec fn Bars.are_reached(self, study: Study) -> Bool {
  is_reached(study, @span, :drift, @drift)
    and every aperture, bar in @reaches { is_reached(study, @span, :reach(aperture), bar) }
}

// Such a bar never hides the worst sample.
pub proof fn worst_clears_bar(
  study: Study,
  span: Span,
  gauge: Gauge,
  number: Int,
  estimate: Estimate,
  bar: F64,
) {
  require is_reached(study, span, gauge, bar), estimate.holds(study.distance(gauge, number))

  claim if estimate.most() < bar { not is_worst(study, span, gauge, number) }

  prove every other in span.start..span.end {
    if estimate.most() < bar and is_at_most(bar, study.distance(gauge, other)) {
      not holds_off(study, gauge, number, other)
    }
  } by {
    order_is_right(
      study.distance(gauge, number),
      estimate.most(),
      bar,
      study.distance(gauge, other),
    )
  }
}

// If any sample is stable, one is the worst.
pub proof fn some_sample_is_worst(study: Study, span: Span, gauge: Gauge, stable: Int) {
  require study.is_stable(stable), span.has(stable)

  claim any number in span.start..span.end { is_worst(study, span, gauge, number) }

  found = leader(study, gauge, stable, span.start, span.end)
  unfold is_worst(study, span, gauge, found)
  prove is_worst(study, span, gauge, found)
}

// A stable sample that holds off all those in `start..end`. It's one of those, or else `stable`.
spec fn leader(study: Study, gauge: Gauge, stable: Int, start: Int, end: Int) -> Int {
  require study.is_stable(stable), start <= end
  decreases end - start

  claim study.is_stable(result) and (result == stable or start <= result < end)
  claim every other in start..end {
    if study.is_stable(other) { holds_off(study, gauge, result, other) }
  }

  if end == start { return stable }
  (held, rival) = (leader(study, gauge, stable, start, end - 1), end - 1)
  if not study.is_stable(rival) or holds_off(study, gauge, held, rival) { return held }

  proof one_holds_off(study, gauge, held, rival)
  proof one_holds_off(study, gauge, rival, rival)
  prove every other in start..rival {
    if study.is_stable(other) { holds_off(study, gauge, rival, other) }
  } by {
    holding_off_chains(study, gauge, rival, held, other)
  }

  rival
}

// The sample is a stable one of the span's. No stable one there has less clearance at this
// aperture, and no lower-numbered one has as little.
pub spec fn is_tightest(study: Study, span: Span, aperture: Size, number: Int) -> Bool {
  study.is_stable(number) and span.has(number) and every other in span.start..span.end {
    if study.is_stable(other) {
      not study.clearance(aperture, number).exceeds(study.clearance(aperture, other))
        and (other >= number
          or study.clearance(aperture, other).exceeds(study.clearance(aperture, number)))
    }
  }
}

pub proof fn farthest_is_tightest(study: Study, span: Span, aperture: Size, number: Int) {
  require aperture < study.cavity.apertures.size

  claim if is_worst(study, span, :reach(aperture), number) {
    is_tightest(study, span, aperture, number)
  }

  spec diameter = study.cavity.apertures[aperture].diameter.exact.ratio()
  prove every other in span.start..span.end {
    if holds_off(study, :reach(aperture), number, other) {
      not study.clearance(aperture, number).exceeds(study.clearance(aperture, other))
        and (other >= number
          or study.clearance(aperture, other).exceeds(study.clearance(aperture, number)))
    }
  } by {
    (own, others) =
      (study.distance(:reach(aperture), number), study.distance(:reach(aperture), other))
    more_reach_is_less_clearance(diameter, own, others)
  }
}

proof fn more_reach_is_less_clearance(diameter: Ratio, first: Ratio, second: Ratio) {
  require diameter.bottom > 0

  claim first.exceeds(second)
    == rules.clearance(diameter, second).exceeds(rules.clearance(diameter, first))
}
