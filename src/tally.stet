// Totals for some of a sweep's samples.
import ./estimate { Estimate }
import ./fraction { Fraction, exceeds }
import ./study { Study }

// The drift is exact, since floats would let their rounding choose between samples that tie.
pub data Worst { number: Int, drift: Fraction }

// A tie goes to the lower number, so that the order in which tasks finish doesn't matter.
fn Worst.beats(self, other: Worst) -> Bool {
  if @number < other.number {
    not other.drift.is_above(@drift)
  } else {
    @drift.is_above(other.drift)
  }
}

fn worse(take first: Worst?, take second: Worst?) -> Worst? {
  held = first else return second
  if second is some(rival) and rival.beats(held) { rival } else { held }
}

// `other` doesn't drift more than `worst`, and if it has a lower number, it drifts less.
spec fn holds_off(worst: Worst, other: Worst) -> Bool {
  not exceeds(other.drift, worst.drift)
    and (other.number >= worst.number or exceeds(worst.drift, other.drift))
}

proof fn holding_off_chains(first: Worst, second: Worst, third: Worst) {
  claim if holds_off(first, second) and holds_off(second, third) { holds_off(first, third) }
}

fn worst_of(samples: [Worst]) -> Worst? {
  claim (result is none) == samples.is_empty()
  claim if result is some(worst) {
    samples.has(worst) and every other in samples { holds_off(worst, other) }
  }

  var worst = try samples.first()
  for at, rival in samples {
    invariant samples.has(worst) and every other in samples[..at] { holds_off(worst, other) }

    if rival.beats(worst) {
      prove every other in samples[..at] { holds_off(rival, other) } by {
        holding_off_chains(rival, worst, other)
      }

      worst = rival
    }
  }

  worst
}

// A stable sample.
data Candidate { number: Int, estimate: Estimate }

// Returns true if the estimates are enough to show that this one doesn't beat `other`.
fn Candidate.trails(self, other: Candidate) -> Bool {
  (most, least) = (@estimate.most(), other.estimate.least())
  most < least or (most == least and @number > other.number)
}

fn stable_samples(study: Study, start: Int, end: Int) -> List<Candidate> {
  require 0 <= start <= end <= study.grid.samples

  claim fails == any number in start..end { study.measure(number) is :overflowed }
  claim if succeeds {
    result.size <= end - start
      and result.size == range_list(start, end).count(number => study.measure(number) is :stable(_))
  }

  claim if succeeds {
    every found in result {
      start <= found.number < end
        and identical(study.measure(found.number), :stable(found.estimate))
    }
  }

  claim if succeeds {
    every number in start..end {
      if study.measure(number) is :stable(_) {
        any found in result { found.number == number }
      }
    }
  }

  var candidates = List<Candidate>()
  for number in start..end {
    match study.measure(number) {
      :stable(estimate) => candidates.push(Candidate { number, estimate })
      :unstable => {}
      :overflowed => fail Overflow { number }
    }
  }

  candidates
}

// Exact drifts are slow, so they're worked out only for the leader and those that may beat it.
fn contenders(candidates: [Candidate], bar: F64) -> List<Int> {
  claim result.is_empty() == candidates.is_empty()
  claim every number in result {
    any candidate in candidates { candidate.number == number }
  }

  claim candidates.is_empty() or any leader in candidates {
    result.has(leader.number) and every candidate in candidates {
      result.has(candidate.number) or candidate.estimate.most() < bar or candidate.trails(leader)
    }
  }

  leader = candidates.max_by(candidate => candidate.estimate.least()) else return []
  var numbers: List<Int> = [leader.number]
  for candidate in candidates {
    if candidate.estimate.most() < bar or candidate.trails(leader) { continue }
    if candidate.number != leader.number { numbers.push(candidate.number) }
  }

  numbers
}

pub type Tally {
  pub readonly finished: Int = 0,
  pub readonly stable: Int = 0,
  pub readonly unstable: Int = 0,
  pub readonly worst: Worst? = none,
}
  claim @stable + @unstable == @finished
  claim @stable >= 0 and @unstable >= 0
  claim (@worst is not none) == (@stable > 0)
  claim if @worst is some(worst) { worst.drift.to_float() is not none }

pub fn Tally.new() -> Tally { Tally {} }

pub data Overflow { number: Int }

// Measures the samples from `start` up to, but not including, `end`. Those that surely drift less
// than `bar` aren't compared exactly, so if they all do, the worst is the one that the floats
// favor.
pub fn Tally.of(study: Study, start: Int, end: Int, bar: F64 = 0.0) -> Tally {
  require 0 <= start <= end <= study.grid.samples

  claim if fails {
    any number in start..end { overflows(study, number) }
  }

  claim if any number in start..end { study.measure(number) is :overflowed } { fails }
  claim if succeeds { result.is_of(study, start, end, bar) }

  candidates = stable_samples(study, start, end)
  numbers = contenders(candidates, bar)
  samples = numbers.map(number => Worst { number, drift: study.exact_drift(number) })
  worst = worst_of(samples)

  prove if worst is some(found) {
    numbers.has(found.number) and found.drift == study.exact_drift(found.number)
  }

  prove if worst is some(found) {
    start <= found.number < end and study.measure(found.number) is :stable(_)
  }

  prove if worst is some(found) {
    every number in numbers {
      holds_off(found, Worst { number, drift: study.exact_drift(number) })
    }
  }

  // The worst holds off the leader, and so also the samples that were left out for trailing it.
  prove every leader in candidates {
    every other in candidates {
      if worst is some(found)
          and estimates_hold(study, start, end)
          and numbers.has(leader.number)
          and other.trails(leader)
          and study.exact_drift(other.number) returns drift {
        holds_off(found, Worst { number: other.number, drift })
      }
    }
  } by {
    spec ahead = Worst { number: leader.number, drift: study.exact_drift(leader.number) }
    spec behind = Worst { number: other.number, drift: study.exact_drift(other.number) }
    if worst is some(held) { holding_off_chains(held, ahead, behind) }
  }

  if worst is some(found) and found.drift.to_float() is none {
    fail Overflow { number: found.number }
  }

  (finished, stable) = (end - start, candidates.size)
  Tally { finished, stable, unstable: finished - stable, worst }
}

// A drift may be just too large for a float, though its estimate isn't.
spec fn overflows(study: Study, number: Int) -> Bool {
  study.measure(number) is :overflowed
    or (study.measure(number) is :stable(_) and study.exact_drift(number).to_float() is none)
}

// Each of these samples is counted once, and the worst is the first stable one that drifts most.
spec fn Tally.is_of(self, study: Study, start: Int, end: Int, bar: F64) -> Bool {
  @finished == end - start
    and @stable == range_list(start, end).count(number => study.measure(number) is :stable(_))
    and is_worst(@worst, study, start, end, bar)
}

spec fn is_worst(found: Worst?, study: Study, start: Int, end: Int, bar: F64) -> Bool {
  worst = found else return every number in start..end { study.measure(number) is not :stable(_) }
  start <= worst.number < end
    and study.measure(worst.number) is :stable(_)
    and worst.drift == study.exact_drift(worst.number)
    and if estimates_hold(study, start, end) {
      every number in start..end {
        if study.measure(number) is :stable(estimate)
            and estimate.most() >= bar
            and study.exact_drift(number) returns drift {
          holds_off(worst, Worst { number, drift })
        }
      }
    }
}

// Where two estimates don't overlap, the exact drifts are in the same order. This is only tested.
spec fn estimates_hold(study: Study, start: Int, end: Int) -> Bool {
  every first in start..end {
    every second in start..end {
      if study.measure(first) is :stable(low)
          and study.measure(second) is :stable(high)
          and study.exact_drift(first) returns lower
          and study.exact_drift(second) returns higher {
        (if low.most() <= high.least() { not exceeds(lower, higher) })
          and (if low.most() < high.least() { exceeds(higher, lower) })
      }
    }
  }
}

// Returns the totals for two separate groups of samples.
pub fn Tally.plus(self, other: Tally) -> Tally {
  claim result.stable == @stable + other.stable and result.unstable == @unstable + other.unstable
  claim identical(result.worst, @worst) or identical(result.worst, other.worst)
  claim if result.worst is some(worst) {
    (if @worst is some(own) { holds_off(worst, own) })
      and (if other.worst is some(theirs) { holds_off(worst, theirs) })
  }

  Tally {
    finished: @finished + other.finished,
    stable: @stable + other.stable,
    unstable: @unstable + other.unstable,
    worst: worse(copy @worst, other.worst),
  }
}
