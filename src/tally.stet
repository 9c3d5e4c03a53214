// Totals for some of a sweep's samples.
import ./clipping { ApertureTally, Clipping }
import ./contest { Candidate, Worst, stable_samples, worse, worst_among }
import ./grid { Batch }
import ./ranking { holds_off, is_tightest, is_worst }
import ./scouting { Bars }
import ./study { Gauge, Group, Study }

pub type Tally {
  pub readonly finished: Int = 0,
  pub readonly stable: Int = 0,
  pub readonly unstable: Int = 0,
  pub readonly clear: Int = 0,
  pub readonly clipped: Int = 0,
  pub readonly worst: Worst? = none,
  pub readonly apertures: List<ApertureTally> = [],
}
  claim @stable + @unstable == @finished
  claim @clear + @clipped == @stable
  claim @clear >= 0 and @clipped >= 0 and @unstable >= 0
  claim (@worst is not none) == (@stable > 0)

// Returns the totals of no samples.
pub fn Tally.new(study: Study) -> Tally {
  Tally { apertures: List.filled(study.cavity.apertures.size, ApertureTally {}) }
}

// Returns how many of the samples are unstable or clipped.
pub fn Tally.failed(self) -> Int { @unstable + @clipped }

// Measures a batch's samples. Those that surely drift less than their bar aren't compared exactly,
// so if they all do, the worst is the one that the floats favor.
pub fn Tally.of(study: Study, batch: Batch, bars: Bars) -> Tally {
  require 0 <= batch.start <= batch.end <= study.grid.samples, batch.end <= bars.extent
  require bars.reaches.size == study.cavity.apertures.size

  claim result.is_as_measured(study, batch)
  claim if study.all_bounds_hold() and result.worst is some(worst) {
    every number in batch.start..batch.end {
      if study.measured_drift(number) is some(estimate) and not (estimate.most() < bars.drift) {
        holds_off(study, :drift, worst.number, number)
      }
    }
  }

  claim if (if study.all_bounds_hold() { bars.are_reached(study) }) {
    result.is_of(study, bars.extent, batch)
  }

  Batch { start, end } = batch
  candidates = stable_samples(study, start, end)
  worst = worst_among(study, :drift, candidates, bars.drift)
  Clipping { clipped, apertures } = Clipping.of(study, candidates, bars)
  (finished, stable) = (end - start, candidates.size)
  (unstable, clear) = (finished - stable, stable - clipped)
  totals = Tally { finished, stable, unstable, clear, clipped, worst, apertures }

  proof failures_add_up(study, range_list(start, end))
  proof if study.all_bounds_hold() { stable_ones_are_candidates(study, candidates, batch) }
  proof if study.all_bounds_hold() and bars.are_reached(study) {
    stable_ones_suffice(study, bars.extent, totals, candidates.map(found => found.number), batch)
  }

  totals
}

// A sample that fails is unstable, or else is one of the stable ones and is clipped.
proof fn failures_add_up(study: Study, numbers: [Int]) {
  spec stable = numbers.filter(number => study.is_measured_stable(number))

  claim numbers.count(number => study.is_measured_to_fail(number))
    == numbers.size - stable.size + stable.count(number => study.is_measured_to_clip(number))
}

// Apart from `finished`, true totals depend only on the stable samples, whose numbers these are.
proof fn stable_ones_suffice(
  study: Study,
  extent: Int,
  totals: Tally,
  numbers: [Int],
  batch: Batch,
) {
  require numbers == range_list(batch.start, batch.end).filter(number => study.is_stable(number))
  require totals.finished == batch.end - batch.start, totals.stable == numbers.size
  require totals.unstable + totals.clipped == study.failures(batch.start, batch.end)
  require totals.clear == numbers.count(number => study.is_clear(number))
  require totals.apertures.size == study.cavity.apertures.size
  require every aperture, found in totals.apertures {
    found.is_of(study, extent, aperture, numbers)
  }

  require totals.names_a_stable_sample(study, extent, :drift)
  require every number in numbers { totals.names_if_worst(study, extent, :drift, number) }

  claim totals.is_of(study, extent, batch)

  prove every group: Group {
    totals.count(group) == study.count(group, batch.start, batch.end)
  } by {
    groups_are_stable(study, group, range_list(batch.start, batch.end))
    if group is :clipped_by(aperture) {
      prove aperture < totals.apertures.size
        or numbers.count(number => study.clips(aperture, number)) == 0
      prove totals.count(group) == numbers.count(number => study.clips(aperture, number))
    }

    cases group
  }

  no_stable_one_is_missed(study, numbers, batch)
}

proof fn no_stable_one_is_missed(study: Study, numbers: [Int], batch: Batch) {
  require numbers == range_list(batch.start, batch.end).filter(number => study.is_stable(number))

  claim every number in batch.start..batch.end {
    if study.is_stable(number) { numbers.has(number) }
  }

  filter_is(range_list(batch.start, batch.end), number => study.is_stable(number))
  prove every number in batch.start..batch.end {
    if study.is_stable(number) { numbers.has(number) }
  } by {
    prove range_list(batch.start, batch.end)[number - batch.start] == number
  }
}

proof fn stable_ones_are_candidates(study: Study, candidates: [Candidate], batch: Batch) {
  require candidates.map(found => found.number)
    == range_list(batch.start, batch.end).filter(number => study.is_stable(number))

  claim every number in batch.start..batch.end {
    if study.is_stable(number) {
      any found in candidates { found.number == number }
    }
  } by {
    no_stable_one_is_missed(study, candidates.map(found => found.number), batch)
    prove candidates.map(found => found.number).has(number)
  }
}

proof fn groups_are_stable(study: Study, group: Group, numbers: [Int]) {
  claim numbers.count(number => study.is_in(group, number))
    == numbers.filter(number => study.is_stable(number)).count(number => study.is_in(group, number))
}

// Each of the batch's samples is counted once, as it was measured. This holds whatever the bounds
// are.
spec fn Tally.is_as_measured(self, study: Study, batch: Batch) -> Bool {
  Batch { start, end } = batch
  @finished == end - start
    and @stable == range_list(start, end).count(number => study.is_measured_stable(number))
    and if @worst is some(worst) {
      start <= worst.number < end
        and study.is_measured_stable(worst.number)
        and worst.is_exact(study, :drift)
    }
}

// These are the true totals of the batch, and if the sweep's worst by some gauge is among them,
// it's named.
pub spec fn Tally.is_of(self, study: Study, extent: Int, batch: Batch) -> Bool {
  Batch { start, end } = batch
  @finished == end - start
    and @unstable + @clipped == study.failures(start, end)
    and @apertures.size == study.cavity.apertures.size
    and if study.all_bounds_hold() {
      (every group: Group { @count(group) == study.count(group, start, end) })
        and (every gauge: Gauge { @names_a_stable_sample(study, extent, gauge) })
        and every gauge: Gauge {
          every number in start..end { @names_if_worst(study, extent, gauge, number) }
        }
    }
}

pub spec fn Tally.count(self, group: Group) -> Int {
  match group {
    :stable => @stable
    :clear => @clear
    :clipped_by(aperture) => @apertures.get(aperture)?.clips else 0
  }
}

pub spec fn Tally.worst_by(self, gauge: Gauge) -> Worst? {
  match gauge {
    :drift => @worst
    :reach(aperture) => @apertures.get(aperture)?.tightest
  }
}

pub spec fn Tally.names_a_stable_sample(self, study: Study, extent: Int, gauge: Gauge) -> Bool {
  if @worst_by(gauge) is some(worst) {
    study.is_stable(worst.number) and worst.number < extent and worst.is_exact(study, gauge)
  }
}

pub spec fn Tally.names_if_worst(
  self,
  study: Study,
  extent: Int,
  gauge: Gauge,
  number: Int,
) -> Bool {
  if study.has(gauge) and is_worst(study, extent, gauge, number) {
    @worst_by(gauge) is some(worst) and worst.number == number
  }
}

// Returns the totals for two separate groups of samples.
pub fn Tally.plus(self, other: Tally) -> Tally {
  require @apertures.size == other.apertures.size

  claim result.stable == @stable + other.stable and result.unstable == @unstable + other.unstable
  claim result.clipped == @clipped + other.clipped
  claim result.apertures.size == @apertures.size
  claim every group: Group { result.count(group) == @count(group) + other.count(group) }
  claim every gauge: Gauge { result.has_worst_of(self, other, gauge) }

  Tally {
    finished: @finished + other.finished,
    stable: @stable + other.stable,
    unstable: @unstable + other.unstable,
    clear: @clear + other.clear,
    clipped: @clipped + other.clipped,
    worst: worse(copy @worst, other.worst),
    apertures: List.filled_by(@apertures.size, at => @apertures[at].plus(other.apertures[at])),
  }
}

// Its worst is one of the two, and holds off both.
pub spec fn Tally.has_worst_of(self, first: Tally, second: Tally, gauge: Gauge) -> Bool {
  (identical(@worst_by(gauge), first.worst_by(gauge))
      or identical(@worst_by(gauge), second.worst_by(gauge)))
    and (if first.worst_by(gauge) is some(rival) {
      @worst_by(gauge) is some(worst) and worst.holds_off(rival)
    })
    and (if second.worst_by(gauge) is some(rival) {
      @worst_by(gauge) is some(worst) and worst.holds_off(rival)
    })
}

pub proof fn adding_keeps_worst(
  study: Study,
  extent: Int,
  gauge: Gauge,
  number: Int,
  first: Tally,
  second: Tally,
  sum: Tally,
) {
  require sum.has_worst_of(first, second, gauge)
  require first.names_a_stable_sample(study, extent, gauge),
    second.names_a_stable_sample(study, extent, gauge)

  claim if first.names_if_worst(study, extent, gauge, number)
      or second.names_if_worst(study, extent, gauge, number) {
    sum.names_if_worst(study, extent, gauge, number)
  }

  // The sum's worst is stable and holds off the sweep's worst, so it's that sample.
  if sum.worst_by(gauge) is some(worst) {
    ranking.only_itself_holds_off_worst(study, extent, gauge, number, worst.number)
  }
}

proof fn whole_names_worst(study: Study, whole: Tally, gauge: Gauge) {
  require study.all_bounds_hold(),
    whole.is_of(study, whole.finished, Batch { start: 0, end: whole.finished }),
    study.has(gauge)

  claim (whole.worst_by(gauge) is not none) == (whole.stable > 0)
  claim if whole.worst_by(gauge) is some(worst) {
    is_worst(study, whole.finished, gauge, worst.number) and worst.is_exact(study, gauge)
  }

  if whole.worst is some(worst) {
    ranking.some_sample_is_worst(study, whole.finished, gauge, worst.number)
  }

  if whole.worst_by(gauge) is some(worst) {
    ranking.some_sample_is_worst(study, whole.finished, :drift, worst.number)
  }
}

// These are the totals of the study's first `finished` samples, swept as if there were no others.
// A longer sweep can go on from them, and all that a report says of them is true.
pub spec fn Tally.is_final(self, study: Study) -> Bool {
  @is_of(study, @finished, Batch { start: 0, end: @finished })
    and if study.all_bounds_hold() {
      @stable == study.count(:stable, 0, @finished)
        and @clear == study.count(:clear, 0, @finished)
        and (if @worst is some(worst) {
          is_worst(study, @finished, :drift, worst.number) and worst.is_exact(study, :drift)
        })
        and every aperture, found in @apertures {
          found.clips == study.count(:clipped_by(aperture), 0, @finished)
            and (found.tightest is not none) == (@stable > 0)
            and if found.tightest is some(tightest) {
              is_tightest(study, @finished, aperture, tightest.number)
            }
        }
    }
}

pub proof fn whole_is_final(study: Study, whole: Tally) {
  require whole.is_of(study, whole.finished, Batch { start: 0, end: whole.finished })

  claim whole.is_final(study)

  if study.all_bounds_hold() { whole_names_worst(study, whole, :drift) }
  prove every aperture, found in whole.apertures {
    if study.all_bounds_hold() {
      found.clips == study.count(:clipped_by(aperture), 0, whole.finished)
        and (found.tightest is not none) == (whole.stable > 0)
        and if found.tightest is some(tightest) {
          is_tightest(study, whole.finished, aperture, tightest.number)
        }
    }
  } by {
    whole_names_worst(study, whole, :reach(aperture))
    if found.tightest is some(tightest) {
      ranking.farthest_is_tightest(study, whole.finished, aperture, tightest.number)
    }
  }
}
