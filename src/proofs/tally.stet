// The lemmas behind the claims about totals. None of this is run.
part of tally

// A sample that fails is unstable, or else is one of the stable ones and is clipped.
proof fn failures_add_up(study: Study, numbers: [Int]) {
  spec stable = numbers.filter(number => study.is_measured_stable(number))

  claim numbers.count(number => study.is_measured_to_fail(number))
    == numbers.size - stable.size + stable.count(number => study.is_measured_to_clip(number))
}

// Apart from `finished`, true totals depend only on the stable samples, whose numbers these are.
proof fn stable_ones_suffice(
  study: Study,
  extent: Int,
  totals: Tally,
  numbers: [Int],
  batch: Batch,
) {
  require numbers == range_list(batch.start, batch.end).filter(number => study.is_stable(number))
  require totals.finished == batch.end - batch.start, totals.stable == numbers.size
  require totals.unstable + totals.clipped == study.failures(batch.start, batch.end)
  require totals.clear == numbers.count(number => study.is_clear(number))
  require totals.apertures.size == study.cavity.apertures.size
  require every aperture, found in totals.apertures {
    found.is_of(study, extent, aperture, numbers)
  }

  require totals.names_a_stable_sample(study, extent, :drift)
  require every number in numbers { totals.names_if_worst(study, extent, :drift, number) }

  claim totals.is_of(study, extent, batch)

  prove every group: Group {
    totals.count(group) == study.count(group, batch.start, batch.end)
  } by {
    groups_are_stable(study, group, range_list(batch.start, batch.end))
    if group is :clipped_by(aperture) {
      prove aperture < totals.apertures.size
        or numbers.count(number => study.clips(aperture, number)) == 0
      prove totals.count(group) == numbers.count(number => study.clips(aperture, number))
    }

    cases group
  }

  no_stable_one_is_missed(study, numbers, batch)
}

proof fn no_stable_one_is_missed(study: Study, numbers: [Int], batch: Batch) {
  require numbers == range_list(batch.start, batch.end).filter(number => study.is_stable(number))

  claim every number in batch.start..batch.end {
    if study.is_stable(number) { numbers.has(number) }
  } by {
    prove range_list(batch.start, batch.end)[number - batch.start] == number
  }
}

proof fn stable_ones_are_candidates(study: Study, candidates: [Candidate], batch: Batch) {
  require candidates.map(found => found.number)
    == range_list(batch.start, batch.end).filter(number => study.is_stable(number))

  claim every number in batch.start..batch.end {
    if study.is_stable(number) {
      any found in candidates { found.number == number }
    }
  } by {
    no_stable_one_is_missed(study, candidates.map(found => found.number), batch)
  }
}

proof fn groups_are_stable(study: Study, group: Group, numbers: [Int]) {
  claim numbers.count(number => study.is_in(group, number))
    == numbers.filter(number => study.is_stable(number)).count(number => study.is_in(group, number))
}

pub proof fn adding_keeps_worst(
  study: Study,
  extent: Int,
  gauge: Gauge,
  number: Int,
  first: Tally,
  second: Tally,
  sum: Tally,
) {
  require sum.has_worst_of(first, second, gauge)
  require first.names_a_stable_sample(study, extent, gauge),
    second.names_a_stable_sample(study, extent, gauge)

  claim if first.names_if_worst(study, extent, gauge, number)
      or second.names_if_worst(study, extent, gauge, number) {
    sum.names_if_worst(study, extent, gauge, number)
  }

  // The sum's worst is stable and holds off the sweep's worst, so it's that sample.
  if sum.worst_by(gauge) is some(worst) {
    ranking.only_itself_holds_off_worst(study, extent, gauge, number, worst.number)
  }
}

proof fn whole_names_worst(study: Study, whole: Tally, gauge: Gauge) {
  require study.all_bounds_hold(),
    whole.is_of(study, whole.finished, Batch { start: 0, end: whole.finished }),
    study.has(gauge)

  claim (whole.worst_by(gauge) is not none) == (whole.stable > 0)
  claim if whole.worst_by(gauge) is some(worst) {
    is_worst(study, whole.finished, gauge, worst.number) and worst.is_exact(study, gauge)
  }

  if whole.worst is some(worst) {
    ranking.some_sample_is_worst(study, whole.finished, gauge, worst.number)
  }

  if whole.worst_by(gauge) is some(worst) {
    ranking.some_sample_is_worst(study, whole.finished, :drift, worst.number)
  }
}

pub proof fn whole_is_final(study: Study, whole: Tally) {
  require whole.is_of(study, whole.finished, Batch { start: 0, end: whole.finished })

  claim whole.is_final(study)

  if study.all_bounds_hold() { whole_names_worst(study, whole, :drift) }
  prove every aperture, found in whole.apertures {
    if study.all_bounds_hold() {
      found.clips == study.count(:clipped_by(aperture), 0, whole.finished)
        and (found.tightest is not none) == (whole.stable > 0)
        and if found.tightest is some(tightest) {
          is_tightest(study, whole.finished, aperture, tightest.number)
        }
    }
  } by {
    whole_names_worst(study, whole, :reach(aperture))
    if found.tightest is some(tightest) {
      ranking.farthest_is_tightest(study, whole.finished, aperture, tightest.number)
    }
  }
}
