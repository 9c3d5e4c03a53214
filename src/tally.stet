// Totals for some of a sweep's samples. The code comes first, and then the terms that its claims
// use. The lemmas are in proofs/tally.stet.
part proofs/tally

import ./clipping { ApertureTally, Clipping }
import ./contest { Candidate, Worst, stable_samples, worse, worst_among }
import ./grid { Batch }
import ./ranking { holds_off, is_tightest, is_worst }
import ./scouting { Bars }
import ./study { Gauge, Group, Study }

pub type Tally {
  pub readonly finished: Int = 0,
  pub readonly stable: Int = 0,
  pub readonly unstable: Int = 0,
  pub readonly clear: Int = 0,
  pub readonly clipped: Int = 0,
  pub readonly worst: Worst? = none,
  pub readonly apertures: List<ApertureTally> = [],
}
  claim @stable + @unstable == @finished
  claim @clear + @clipped == @stable
  claim @clear >= 0 and @clipped >= 0 and @unstable >= 0
  claim (@worst is not none) == (@stable > 0)

// Returns the totals of no samples.
pub fn Tally.new(study: Study) -> Tally {
  Tally { apertures: List.filled(study.cavity.apertures.size, ApertureTally {}) }
}

// Returns how many of the samples are unstable or clipped.
pub fn Tally.failed(self) -> Int { @unstable + @clipped }

// Measures a batch's samples. Those that surely drift less than their bar aren't compared exactly,
// so if they all do, the worst is the one that the floats favor.
pub fn Tally.of(study: Study, batch: Batch, bars: Bars) -> Tally {
  require 0 <= batch.start <= batch.end <= study.grid.samples, batch.end <= bars.extent
  require bars.reaches.size == study.cavity.apertures.size

  claim result.is_as_measured(study, batch)
  claim if study.all_bounds_hold() and result.worst is some(worst) {
    every number in batch.start..batch.end {
      if study.measured_drift(number) is some(estimate) and not (estimate.most() < bars.drift) {
        holds_off(study, :drift, worst.number, number)
      }
    }
  }

  claim if (if study.all_bounds_hold() { bars.are_reached(study) }) {
    result.is_of(study, bars.extent, batch)
  }

  Batch { start, end } = batch
  candidates = stable_samples(study, start, end)
  worst = worst_among(study, :drift, candidates, bars.drift)
  Clipping { clipped, apertures } = Clipping.of(study, candidates, bars)
  (finished, stable) = (end - start, candidates.size)
  (unstable, clear) = (finished - stable, stable - clipped)
  totals = Tally { finished, stable, unstable, clear, clipped, worst, apertures }

  proof failures_add_up(study, range_list(start, end))
  proof if study.all_bounds_hold() { stable_ones_are_candidates(study, candidates, batch) }
  proof if study.all_bounds_hold() and bars.are_reached(study) {
    stable_ones_suffice(study, bars.extent, totals, candidates.map(found => found.number), batch)
  }

  totals
}

// Returns the totals for two separate groups of samples.
pub fn Tally.plus(self, other: Tally) -> Tally {
  require @apertures.size == other.apertures.size

  claim result.stable == @stable + other.stable and result.unstable == @unstable + other.unstable
  claim result.clipped == @clipped + other.clipped
  claim result.apertures.size == @apertures.size
  claim every group: Group { result.count(group) == @count(group) + other.count(group) }
  claim every gauge: Gauge { result.has_worst_of(self, other, gauge) }

  Tally {
    finished: @finished + other.finished,
    stable: @stable + other.stable,
    unstable: @unstable + other.unstable,
    clear: @clear + other.clear,
    clipped: @clipped + other.clipped,
    worst: worse(copy @worst, other.worst),
    apertures: List.filled_by(@apertures.size, at => @apertures[at].plus(other.apertures[at])),
  }
}

// Each of the batch's samples is counted once, as it was measured. This holds whatever the bounds
// are.
spec fn Tally.is_as_measured(self, study: Study, batch: Batch) -> Bool {
  Batch { start, end } = batch
  @finished == end - start
    and @stable == range_list(start, end).count(number => study.is_measured_stable(number))
    and if @worst is some(worst) {
      start <= worst.number < end
        and study.is_measured_stable(worst.number)
        and worst.is_exact(study, :drift)
    }
}

// These are the true totals of the batch, and if the sweep's worst by some gauge is among them,
// it's named.
pub spec fn Tally.is_of(self, study: Study, extent: Int, batch: Batch) -> Bool {
  Batch { start, end } = batch
  @finished == end - start
    and @unstable + @clipped == study.failures(start, end)
    and @apertures.size == study.cavity.apertures.size
    and if study.all_bounds_hold() {
      (every group: Group { @count(group) == study.count(group, start, end) })
        and (every gauge: Gauge { @names_a_stable_sample(study, extent, gauge) })
        and every gauge: Gauge {
          every number in start..end { @names_if_worst(study, extent, gauge, number) }
        }
    }
}

pub spec fn Tally.count(self, group: Group) -> Int {
  match group {
    :stable => @stable
    :clear => @clear
    :clipped_by(aperture) => @apertures.get(aperture)?.clips else 0
  }
}

pub spec fn Tally.worst_by(self, gauge: Gauge) -> Worst? {
  match gauge {
    :drift => @worst
    :reach(aperture) => @apertures.get(aperture)?.tightest
  }
}

pub spec fn Tally.names_a_stable_sample(self, study: Study, extent: Int, gauge: Gauge) -> Bool {
  if @worst_by(gauge) is some(worst) {
    study.is_stable(worst.number) and worst.number < extent and worst.is_exact(study, gauge)
  }
}

pub spec fn Tally.names_if_worst(
  self,
  study: Study,
  extent: Int,
  gauge: Gauge,
  number: Int,
) -> Bool {
  if study.has(gauge) and is_worst(study, extent, gauge, number) {
    @worst_by(gauge) is some(worst) and worst.number == number
  }
}

// Its worst is one of the two, and holds off both.
pub spec fn Tally.has_worst_of(self, first: Tally, second: Tally, gauge: Gauge) -> Bool {
  (identical(@worst_by(gauge), first.worst_by(gauge))
      or identical(@worst_by(gauge), second.worst_by(gauge)))
    and (if first.worst_by(gauge) is some(rival) {
      @worst_by(gauge) is some(worst) and worst.holds_off(rival)
    })
    and (if second.worst_by(gauge) is some(rival) {
      @worst_by(gauge) is some(worst) and worst.holds_off(rival)
    })
}

// These are the totals of the study's first `finished` samples, swept as if there were no others.
// A longer sweep can go on from them, and all that a report says of them is true.
pub spec fn Tally.is_final(self, study: Study) -> Bool {
  @is_of(study, @finished, Batch { start: 0, end: @finished })
    and if study.all_bounds_hold() {
      @stable == study.count(:stable, 0, @finished)
        and @clear == study.count(:clear, 0, @finished)
        and (if @worst is some(worst) {
          is_worst(study, @finished, :drift, worst.number) and worst.is_exact(study, :drift)
        })
        and every aperture, found in @apertures {
          found.clips == study.count(:clipped_by(aperture), 0, @finished)
            and (found.tightest is not none) == (@stable > 0)
            and if found.tightest is some(tightest) {
              is_tightest(study, @finished, aperture, tightest.number)
            }
        }
    }
}
