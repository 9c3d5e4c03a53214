// Numbers the samples of a sweep. Every range is divided into the same number of steps, and a
// sample is one step of each range.
//
// A sweep always covers a grid's first samples, and its `extent` is how many. That's all of them,
// unless it has a limit on failures. Tasks take those samples a batch at a time.
import random

pub type Count = Int where it >= 1

// Samples are numbered from 0 up to `samples`, and steps from 0 up to `size`.
pub type Grid {
  pub readonly size: Count,
  pub readonly ranges: Size,
  pub readonly samples: Count,
  pub readonly is_drawn: Bool,
}
  claim @is_drawn or @samples == @size.power(@ranges)

// Returns a grid with a sample for every combination of steps, or none if an Int can't count them.
pub fn Grid.whole(size: Count, ranges: Size) -> Grid? {
  claim (result is none) == (size.power(ranges) > Int.max_value())
  claim if result is some(grid) {
    grid.size == size and grid.ranges == ranges and not grid.is_drawn
  }

  Grid { size, ranges, samples: try size.checked_pow(ranges), is_drawn: false }
}

// Returns a grid whose samples are drawn at random, so that two may have the same steps.
pub fn Grid.drawn(size: Count, ranges: Size, samples: Count) -> Grid {
  Grid { size, ranges, samples, is_drawn: true }
}

// The samples from `start` up to, but not including, `end`.
pub data Batch { start: Int, end: Int }

// Returns the step that this sample takes in each range. It depends on nothing but the sample's
// number, so any task can work on any sample.
pub fn Grid.steps(self, number: Int) -> List<Int> {
  require 0 <= number < @samples

  claim result.size == @ranges
  claim every step in result { 0 <= step < @size }
  claim if not @is_drawn { number_of(result, @size) == number }

  if @is_drawn { drawn_steps(number, @size, @ranges) } else { digits(number, @size, @ranges) }
}

// The step that a sample takes in each range, out of `size`.
pub type Setting { pub readonly steps: List<Int>, pub readonly size: Count }
  claim every step in @steps { 0 <= step < @size }

pub fn Grid.setting(self, number: Int) -> Setting {
  claim result.steps == @steps(number) and result.size == @size

  Setting { steps: @steps(number), size: @size }
}

// Returns how much the low and the high end weigh at one range's step. The steps are evenly spaced
// and include both ends, except that a single step is in the middle.
pub fn Setting.weights(self, range: Size) -> (Int, Int) {
  step = @steps[range]
  if @size == 1 { (1, 1) } else { (@size - 1 - step, step) }
}

// The number whose digits are these steps, lowest first.
pub spec fn number_of(steps: [Int], base: Int) -> Int {
  last = steps.last() else return 0
  number_of(steps[..steps.size - 1], base) + last * base.power(steps.size - 1)
}

fn digits(number: Int, base: Count, count: Size) -> List<Int> {
  proved require 0 <= number < base.power(count)

  claim result.size == count
  claim every digit in result { 0 <= digit < base }
  claim number_of(result, base) == number

  var found = List<Int>(), rest = number
  for place in 0..count {
    invariant found.size == place and rest >= 0
    invariant number_of(found, base) + rest * base.power(place) == number

    found.push(rest % base)
    rest /= base
  }

  found
}

// The seed is fixed, so that a sweep can be repeated.
fn drawn_steps(number: Int, size: Count, ranges: Size) -> List<Int> {
  var rng = random.stream(0, number), steps = List<Int>()
  for _ in 0..ranges { steps.push(rng.below(size)) }
  steps
}

// A whole grid never tries a combination twice. It has as many samples as there are combinations,
// so it also misses none.
pub proof fn samples_differ(grid: Grid, first: Int, second: Int) {
  require not grid.is_drawn, 0 <= first < second < grid.samples

  claim grid.steps(first) != grid.steps(second)
}
