// Keeps account of a sweep's batches, which tasks take and hand in in any order.
//
// A proof can't follow a value through the tasks' lock, and knows only what its type says. So the
// totals that pass through carry their study and their samples, which are checked on arrival.
import ./grid { Count }
import ./ranking { Bars }
import ./study { Gauge, Group, Study }
import ./tally { Tally }

// The samples from `start` up to, but not including, `end`.
pub data Batch { start: Int, end: Int }

// The totals for one batch of a study.
pub type Part { study: Frozen<Study>, batch: Batch, tally: Tally }
  claim @tally.is_of(@study.value, @batch.start, @batch.end)

pub fn Part.measure(study: Frozen<Study>, batch: Batch, bars: Bars) -> Part {
  proved require if study.value.all_bounds_hold() { bars.are_reached(study.value) }

  Part { study, batch, tally: Tally.of(study.value, batch.start, batch.end, bars) }
}

// Takes a part that has to be all of `study`.
pub fn Part.totals_of(self, study: Study) -> Tally {
  claim result.is_of(study, 0, study.grid.samples)

  if not @study.value.is_same(study) or @batch != (Batch { start: 0, end: study.grid.samples }) {
    panic("these are the totals of other samples")
  }

  @tally
}

// The samples below `dealt` have been given to a task. Each is in `tally`, or else in a batch
// that's still `out`.
pub type Ledger { study: Frozen<Study>, dealt: Int, out: List<Batch>, tally: Tally }
  claim 0 <= @dealt <= @study.grid.samples
  claim @tally.finished + @out.sum(batch => batch.end - batch.start) == @dealt
  claim @tally.apertures.size == @study.cavity.apertures.size
  claim if @study.value.all_bounds_hold() {
    every group: Group {
      @tally.count(group) + @out.sum(batch => @study.value.count(group, batch.start, batch.end))
        == @study.value.count(group, 0, @dealt)
    }
  }

  claim if @study.value.all_bounds_hold() {
    every gauge: Gauge { @tally.names_a_stable_sample(@study.value, gauge) }
  }

  claim if @study.value.all_bounds_hold() {
    every gauge: Gauge {
      every number in 0..@dealt {
        @tally.names_if_worst(@study.value, gauge, number)
          or any batch in @out { batch.start <= number < batch.end }
      }
    }
  }

pub fn Ledger.new(study: Frozen<Study>) -> Ledger {
  Ledger { study, dealt: 0, out: [], tally: Tally(study.cavity.apertures.size) }
}

pub fn Ledger.deal(edit self, size: Count) -> Batch? {
  claim (result is none) == (old @dealt == @study.grid.samples)
  claim if result is some(batch) { old @dealt == batch.start < batch.end == @dealt }

  if @dealt == @study.grid.samples { return none }
  batch = Batch { start: @dealt, end: @dealt + min(size, @study.grid.samples - @dealt) }
  @dealt = batch.end
  @out.push(batch)
  batch
}

pub fn Ledger.add(edit self, done: Part) {
  claim every gauge: Gauge { @tally.has_worst_of(old @tally, done.tally, gauge) }

  if not done.study.value.is_same(@study.value) { panic("the batch is of another study") }
  at = @out.find(done.batch) else panic("a batch is handed in once, after it's dealt")
  sum = @tally.plus(done.tally)
  prove every gauge: Gauge {
    every number in 0..@dealt {
      if @study.value.all_bounds_hold()
          and (@tally.names_if_worst(@study.value, gauge, number)
            or done.batch.start <= number < done.batch.end) {
        sum.names_if_worst(@study.value, gauge, number)
      }
    }
  } by {
    tally.adding_keeps_worst(@study.value, gauge, number, @tally, done.tally, sum)
  }

  @tally = sum
  @out.remove(at)
}

pub fn Ledger.totals(self) -> Tally { @tally }

// Every batch has to have been handed in.
pub fn Ledger.close(self) -> Part {
  if not @out.is_empty() { panic("a batch wasn't handed in") }
  Part { study: @study, batch: Batch { start: 0, end: @dealt }, tally: @tally }
}
