// Finds the sample that goes farthest by some gauge. Floats rule out most, and the rest are
// compared exactly.
import ./estimate { Estimate, order_is_right }
import ./fraction { Fraction, exceeds }
import ./ranking { holding_off_chains, holds_off, is_reached, is_worst }
import ./study { Gauge, Study }

// The distance is exact, since floats would let their rounding choose between samples that tie.
pub data Worst { number: Int, distance: Fraction }

// A tie goes to the lower number, so that the order in which tasks finish doesn't matter.
fn Worst.beats(self, other: Worst) -> Bool {
  if @number < other.number {
    not other.distance.is_above(@distance)
  } else {
    @distance.is_above(other.distance)
  }
}

pub fn worse(take first: Worst?, take second: Worst?) -> Worst? {
  held = first else return second
  if second is some(rival) and rival.beats(held) { rival } else { held }
}

// The rival goes no farther than this one, and if it has a lower number, it falls short.
pub spec fn Worst.holds_off(self, rival: Worst) -> Bool {
  not exceeds(rival.distance, @distance)
    and (rival.number >= @number or exceeds(@distance, rival.distance))
}

pub spec fn Worst.is_exact(self, study: Study, gauge: Gauge) -> Bool {
  @distance.ratio() == study.distance(gauge, @number)
}

// Works out each of these stable samples' distances exactly.
fn worst_of(study: Study, gauge: Gauge, numbers: [Int]) -> Worst? {
  claim (result is none) == numbers.is_empty()
  claim if result is some(worst) {
    numbers.has(worst.number)
      and worst.is_exact(study, gauge)
      and every number in numbers { holds_off(study, gauge, worst.number, number) }
  }

  var worst: Worst? = none
  for at, number in numbers {
    invariant (worst is none) == (at == 0)
    invariant if worst is some(held) {
      numbers.has(held.number)
        and held.is_exact(study, gauge)
        and every other in numbers[..at] { holds_off(study, gauge, held.number, other) }
    }

    rival = Worst { number, distance: study.exact_distance(gauge, number) }
    prove rival.is_exact(study, gauge) and holds_off(study, gauge, number, number)
    if worst is some(held) {
      if not rival.beats(held) { continue }

      prove holds_off(study, gauge, number, held.number)
      prove every other in numbers[..at] { holds_off(study, gauge, number, other) } by {
        holding_off_chains(study, gauge, number, held.number, other)
      }
    }

    worst = rival
  }

  worst
}

// A stable sample.
pub data Candidate { number: Int, estimate: Estimate }

// Returns true if the estimates are enough to show that this one doesn't beat `other`.
fn Candidate.trails(self, other: Candidate) -> Bool {
  (most, least) = (@estimate.most(), other.estimate.least())
  most < least or (most == least and @number > other.number)
}

proof fn trailing_is_right(study: Study, gauge: Gauge, behind: Candidate, ahead: Candidate) {
  require behind.estimate.holds(study.distance(gauge, behind.number))
  require ahead.estimate.holds(study.distance(gauge, ahead.number))

  claim if behind.trails(ahead) { holds_off(study, gauge, ahead.number, behind.number) }

  order_is_right(
    study.distance(gauge, behind.number),
    behind.estimate.most(),
    ahead.estimate.least(),
    study.distance(gauge, ahead.number),
  )
}

pub fn stable_samples(study: Study, start: Int, end: Int) -> List<Candidate> {
  require 0 <= start <= end <= study.grid.samples

  // Which samples they are, as measured and in truth.
  claim result.map(found => found.number)
    == range_list(start, end).filter(number => study.is_measured_stable(number))

  claim if study.all_bounds_hold() {
    result.map(found => found.number)
      == range_list(start, end).filter(number => study.is_stable(number))
  }

  // What their estimates are, in the same two ways.
  claim every found in result {
    identical(study.measured_drift(found.number), some(found.estimate))
  }

  claim if study.all_bounds_hold() {
    every found in result { found.estimate.holds(study.distance(:drift, found.number)) }
  }

  var candidates = List<Candidate>()
  for number in start..end {
    invariant candidates.map(found => found.number)
      == range_list(start, number).filter(other => study.is_measured_stable(other))
    invariant if study.all_bounds_hold() {
      candidates.map(found => found.number)
        == range_list(start, number).filter(other => study.is_stable(other))
    }

    :stable(estimate) = study.measure(number) else continue
    candidates.push(Candidate { number, estimate })
  }

  candidates
}

// Exact distances are slow, so they're worked out only for the leader and those that may beat it.
fn contenders(candidates: [Candidate], bar: F64) -> List<Int> {
  claim result.is_empty() == candidates.is_empty()
  claim every number in result {
    any candidate in candidates { candidate.number == number }
  }

  claim candidates.is_empty() or any leader in candidates {
    result.has(leader.number) and every candidate in candidates {
      result.has(candidate.number) or candidate.estimate.most() < bar or candidate.trails(leader)
    }
  }

  leader = candidates.max_by(candidate => candidate.estimate.least()) else return []
  var numbers: List<Int> = [leader.number]
  for candidate in candidates {
    if candidate.estimate.most() < bar or candidate.trails(leader) { continue }
    if candidate.number != leader.number { numbers.push(candidate.number) }
  }

  numbers
}

pub fn worst_among(study: Study, gauge: Gauge, candidates: [Candidate], bar: F64) -> Worst? {
  spec estimates_hold = every candidate in candidates {
    candidate.estimate.holds(study.distance(gauge, candidate.number))
  }

  claim (result is none) == candidates.is_empty()
  claim if result is some(worst) {
    worst.is_exact(study, gauge)
      and any candidate in candidates { candidate.number == worst.number }
  }

  claim if result is some(worst) and estimates_hold {
    every candidate in candidates {
      holds_off(study, gauge, worst.number, candidate.number) or candidate.estimate.most() < bar
    }
  }

  claim every extent: Int {
    if estimates_hold and is_reached(study, extent, gauge, bar) and every candidate in candidates {
      study.is_stable(candidate.number) and candidate.number < extent
    } {
      every candidate in candidates {
        if is_worst(study, extent, gauge, candidate.number) {
          result is some(worst) and worst.number == candidate.number
        }
      }
    }
  }

  numbers = contenders(candidates, bar)
  worst = try worst_of(study, gauge, numbers)

  // The worst holds off the leader, and so also the samples that were left out for trailing it.
  prove every leader in candidates {
    every other in candidates {
      if estimates_hold and numbers.has(leader.number) and other.trails(leader) {
        holds_off(study, gauge, worst.number, other.number)
      }
    }
  } by {
    trailing_is_right(study, gauge, other, leader)
    holding_off_chains(study, gauge, worst.number, leader.number, other.number)
  }

  prove every extent: Int {
    every candidate in candidates {
      if estimates_hold
          and is_reached(study, extent, gauge, bar)
          and study.is_stable(worst.number)
          and worst.number < extent
          and is_worst(study, extent, gauge, candidate.number) {
        worst.number == candidate.number
      }
    }
  } by {
    ranking.worst_clears_bar(study, extent, gauge, candidate.number, candidate.estimate, bar)
    ranking.only_itself_holds_off_worst(study, extent, gauge, candidate.number, worst.number)
  }

  worst
}
