// Totals for some of a sweep's samples.
import ./study { Study }

pub data Worst { number: Int, drift: F64 }

// A tie goes to the lower number, so that the order in which tasks finish doesn't matter.
fn Worst.beats(self, other: Worst) -> Bool {
  @drift > other.drift or (@drift == other.drift and @number < other.number)
}

fn worse(first: Worst?, second: Worst?) -> Worst? {
  held = first else return second
  if second is some(rival) and rival.beats(held) { rival } else { held }
}

pub type Tally {
  pub readonly finished: Int = 0,
  pub readonly stable: Int = 0,
  pub readonly unstable: Int = 0,
  pub readonly worst: Worst? = none,
}
  claim @stable + @unstable == @finished
  claim @stable >= 0 and @unstable >= 0
  claim (@worst is not none) == (@stable > 0)
  claim if @worst is some(worst) { worst.drift.is_finite() }

pub fn Tally.new() -> Tally { Tally {} }

pub data Overflow { number: Int }

// Measures the samples from `start` up to, but not including, `end`.
pub fn Tally.of(study: Study, start: Int, end: Int) -> Tally {
  require 0 <= start <= end <= study.grid.samples

  claim fails == any number in start..end { study.measure(number) is :overflowed }
  claim if succeeds { result.is_of(study, start, end) }

  var stable = 0, unstable = 0, worst: Worst? = none
  for number in start..end {
    match study.measure(number) {
      :stable(drift) => {
        stable += 1
        worst = worse(worst, Worst { number, drift })
      }
      :unstable => unstable += 1
      :overflowed => fail Overflow { number }
    }
  }

  Tally { finished: end - start, stable, unstable, worst }
}

// Each of these samples is counted once, and the worst drift is a stable sample's and the largest.
spec fn Tally.is_of(self, study: Study, start: Int, end: Int) -> Bool {
  @finished == end - start
    and @stable == range_list(start, end).count(number => study.measure(number) is :stable(_))
    and is_worst(@worst, study, start, end)
}

spec fn is_worst(found: Worst?, study: Study, start: Int, end: Int) -> Bool {
  worst = found else return every number in start..end { study.measure(number) is not :stable(_) }
  start <= worst.number < end
    and study.measure(worst.number) == :stable(worst.drift)
    and every number in start..end {
      if study.measure(number) is :stable(drift) { drift <= worst.drift }
    }
}

// Returns the totals for two separate groups of samples.
pub fn Tally.plus(self, other: Tally) -> Tally {
  claim result.stable == @stable + other.stable and result.unstable == @unstable + other.unstable
  claim identical(result.worst, @worst) or identical(result.worst, other.worst)
  claim if result.worst is some(worst) {
    (if @worst is some(own) { own.drift <= worst.drift })
      and (if other.worst is some(theirs) { theirs.drift <= worst.drift })
  }

  Tally {
    finished: @finished + other.finished,
    stable: @stable + other.stable,
    unstable: @unstable + other.unstable,
    worst: worse(@worst, other.worst),
  }
}
