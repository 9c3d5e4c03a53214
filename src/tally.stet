// Totals for some of a sweep's samples.
import ./clipping { ApertureTally, fit_all }
import ./contest { Worst, stable_samples, worse, worst_among }
import ./ranking { Bars, holds_off, is_reached, is_worst }
import ./study { Gauge, Study }

pub type Tally {
  pub readonly finished: Int = 0,
  pub readonly stable: Int = 0,
  pub readonly unstable: Int = 0,
  pub readonly clear: Int = 0,
  pub readonly clipped: Int = 0,
  pub readonly worst: Worst? = none,
  pub readonly apertures: List<ApertureTally> = [],
}
  claim @stable + @unstable == @finished
  claim @clear + @clipped == @stable
  claim @clear >= 0 and @clipped >= 0 and @unstable >= 0
  claim (@worst is not none) == (@stable > 0)

pub fn Tally.new(apertures: Size) -> Tally {
  Tally { apertures: List.filled(apertures, ApertureTally {}) }
}

// Measures the samples from `start` up to, but not including, `end`. Those that surely drift less
// than their bar aren't compared exactly, so if they all do, the worst is the one that the floats
// favor.
pub fn Tally.of(study: Study, start: Int, end: Int, bars: Bars = Bars {}) -> Tally {
  require 0 <= start <= end <= study.grid.samples

  claim result.is_as_measured(study, start, end)
  claim if study.all_bounds_hold() and result.worst is some(worst) {
    every number in start..end {
      if study.measure(number) is :stable(estimate) and not (estimate.most() < bars.drift) {
        holds_off(study, :drift, worst.number, number)
      }
    }
  }

  claim if (if study.all_bounds_hold() { bars.are_reached(study) }) {
    result.is_of(study, start, end)
  }

  candidates = stable_samples(study, start, end)
  worst = worst_among(study, :drift, candidates, bars.drift)
  prove if study.all_bounds_hold() {
    every found in candidates {
      study.is_stable(found.number) and found.estimate.holds(study.distance(:drift, found.number))
    }
  }

  prove every number in start..end {
    if study.all_bounds_hold() {
      (study.measure(number) is :stable(_)) == study.is_stable(number)
    }
  }

  prove if study.all_bounds_hold() { candidates.size == stable_count(study, start, end) } by {
    count_same(
      range_list(start, end),
      number => study.measure(number) is :stable(_),
      number => study.is_stable(number),
    )
  }

  prove every candidate in candidates {
    if study.all_bounds_hold()
        and is_reached(study, :drift, bars.drift)
        and is_worst(study, :drift, candidate.number) {
      worst is some(found) and found.number == candidate.number
    }
  } by {
    ranking.worst_clears_bar(study, :drift, candidate.number, candidate.estimate, bars.drift)
    if worst is some(found) {
      ranking.only_itself_holds_off_worst(study, :drift, candidate.number, found.number)
    }
  }

  // With no apertures, every stable sample is clear, and needs no second look.
  fitted = if study.cavity.apertures.is_empty() { [] } else { fit_all(study, candidates) }
  (finished, stable) = (end - start, candidates.size)
  clipped = fitted.count(sample => sample.is_clipped())
  apertures = List.filled_by(study.cavity.apertures.size, aperture => {
    ApertureTally.of(study, aperture, fitted, bars.reach(aperture))
  })

  (unstable, clear) = (finished - stable, stable - clipped)
  Tally { finished, stable, unstable, clear, clipped, worst, apertures }
}

// Each of these samples is counted once, as it was measured. This holds whatever the bounds are.
spec fn Tally.is_as_measured(self, study: Study, start: Int, end: Int) -> Bool {
  @finished == end - start
    and @stable == range_list(start, end).count(number => study.measure(number) is :stable(_))
    and if @worst is some(worst) {
      start <= worst.number < end
        and study.measure(worst.number) is :stable(_)
        and worst.is_exact(study, :drift)
    }
}

// These are the true totals of the samples, and if the study's worst is among them, it's named.
pub spec fn Tally.is_of(self, study: Study, start: Int, end: Int) -> Bool {
  @finished == end - start
    and if study.all_bounds_hold() {
      @stable == stable_count(study, start, end)
        and @names_a_stable_sample(study, :drift)
        and every number in start..end { @names_if_worst(study, :drift, number) }
    }
}

pub spec fn stable_count(study: Study, start: Int, end: Int) -> Int {
  range_list(start, end).count(number => study.is_stable(number))
}

pub spec fn Tally.worst_by(self, gauge: Gauge) -> Worst? {
  match gauge {
    :drift => @worst
    :reach(aperture) => @apertures.get(aperture)?.tightest
  }
}

pub spec fn Tally.names_a_stable_sample(self, study: Study, gauge: Gauge) -> Bool {
  if @worst_by(gauge) is some(worst) {
    study.is_stable(worst.number) and worst.is_exact(study, gauge)
  }
}

pub spec fn Tally.names_if_worst(self, study: Study, gauge: Gauge, number: Int) -> Bool {
  if is_worst(study, gauge, number) { @worst_by(gauge) is some(worst) and worst.number == number }
}

// Returns the totals for two separate groups of samples.
pub fn Tally.plus(self, other: Tally) -> Tally {
  require @apertures.size == other.apertures.size

  claim result.stable == @stable + other.stable and result.unstable == @unstable + other.unstable
  claim result.has_worst_of(self, other, :drift)

  Tally {
    finished: @finished + other.finished,
    stable: @stable + other.stable,
    unstable: @unstable + other.unstable,
    clear: @clear + other.clear,
    clipped: @clipped + other.clipped,
    worst: worse(copy @worst, other.worst),
    apertures: List.filled_by(@apertures.size, at => @apertures[at].plus(other.apertures[at])),
  }
}

// Its worst is one of the two, and holds off both.
pub spec fn Tally.has_worst_of(self, first: Tally, second: Tally, gauge: Gauge) -> Bool {
  (identical(@worst_by(gauge), first.worst_by(gauge))
      or identical(@worst_by(gauge), second.worst_by(gauge)))
    and (if first.worst_by(gauge) is some(rival) {
      @worst_by(gauge) is some(worst) and worst.holds_off(rival)
    })
    and (if second.worst_by(gauge) is some(rival) {
      @worst_by(gauge) is some(worst) and worst.holds_off(rival)
    })
}

pub proof fn adding_keeps_worst(
  study: Study,
  gauge: Gauge,
  number: Int,
  first: Tally,
  second: Tally,
  sum: Tally,
) {
  require sum.has_worst_of(first, second, gauge)
  require first.names_a_stable_sample(study, gauge), second.names_a_stable_sample(study, gauge)

  claim if first.names_if_worst(study, gauge, number)
      or second.names_if_worst(study, gauge, number) {
    sum.names_if_worst(study, gauge, number)
  }

  // The sum's worst is stable and holds off the study's worst, so it's that sample.
  if sum.worst_by(gauge) is some(worst) {
    ranking.only_itself_holds_off_worst(study, gauge, number, worst.number)
  }
}
