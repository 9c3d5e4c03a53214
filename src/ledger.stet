// Keeps account of a sweep's batches, which tasks take and hand in in any order.
//
// A proof can't follow a value through the tasks' lock, and knows only what its type says. So the
// totals that pass through carry their study and their samples, which are checked on arrival.
import ./grid { Batch, Count }
import ./scouting { Scouted }
import ./study { Gauge, Group, Study }
import ./tally { Tally }

// The totals for one batch, in a sweep of the study's first `extent` samples.
pub type Part { study: Frozen<Study>, extent: Int, batch: Batch, tally: Tally }
  claim @tally.is_of(@study.value, @extent, @batch)

pub fn Part.measure(scouted: Scouted, batch: Batch) -> Part {
  Scouted { study, bars } = scouted
  Part { study, extent: bars.extent, batch, tally: Tally.of(study.value, batch, bars) }
}

// Takes a part that has to be all of the first `extent` samples of `study`.
pub fn Part.totals_of(self, study: Study, extent: Int) -> Tally {
  claim result.finished == extent and result.is_final(study)

  if not @study.value.is_same(study)
      or @extent != extent
      or @batch != Batch { start: 0, end: extent } {
    panic("these are the totals of other samples")
  }

  proof tally.whole_is_final(study, @tally)
  @tally
}

// The sweep covers the study's first `extent` samples. Those below `dealt` have been given to a
// task, and each is in `tally`, or else in a batch that's still `out`.
pub type Ledger { study: Frozen<Study>, extent: Int, dealt: Int, out: List<Batch>, tally: Tally }
  claim 0 <= @dealt <= @extent <= @study.grid.samples
  claim @tally.finished + @out.sum(batch => batch.end - batch.start) == @dealt
  claim @tally.unstable
      + @tally.clipped
      + @out.sum(batch => @study.value.failures(batch.start, batch.end))
    == @study.value.failures(0, @dealt)
  claim @tally.apertures.size == @study.cavity.apertures.size
  claim if @study.value.all_bounds_hold() {
    every group: Group {
      @tally.count(group) + @out.sum(batch => @study.value.count(group, batch.start, batch.end))
        == @study.value.count(group, 0, @dealt)
    }
  }

  claim if @study.value.all_bounds_hold() {
    every gauge: Gauge { @tally.names_a_stable_sample(@study.value, @extent, gauge) }
  }

  claim if @study.value.all_bounds_hold() {
    every gauge: Gauge {
      every number in 0..@dealt {
        @tally.names_if_worst(@study.value, @extent, gauge, number)
          or any batch in @out { batch.start <= number < batch.end }
      }
    }
  }

// Goes on from the totals of the study's first samples, if any have been swept, as far as `extent`.
pub fn Ledger.new(study: Frozen<Study>, take first: Tally, extent: Int) -> Ledger {
  require first.finished <= extent <= study.grid.samples
  proved require first.is_final(study.value)

  Ledger { study, extent, dealt: first.finished, out: [], tally: first }
}

pub fn Ledger.set(edit self, take other: Ledger) { self = other }

pub fn Ledger.deal(edit self, size: Count) -> Batch? {
  claim (result is none) == (old @dealt == @extent)
  claim if result is some(batch) { old @dealt == batch.start < batch.end == @dealt }

  if @dealt == @extent { return none }
  batch = Batch { start: @dealt, end: @dealt + min(size, @extent - @dealt) }
  @dealt = batch.end
  @out.push(batch)
  batch
}

pub fn Ledger.add(edit self, done: Part) {
  claim every gauge: Gauge { @tally.has_worst_of(old @tally, done.tally, gauge) }

  if not done.study.value.is_same(@study.value) { panic("the batch is of another study") }
  if done.extent != @extent { panic("the batch is of another sweep") }
  at = @out.find(done.batch) else panic("a batch is handed in once, after it's dealt")
  sum = @tally.plus(done.tally)
  prove every gauge: Gauge {
    every number in 0..@dealt {
      if @study.value.all_bounds_hold()
          and (@tally.names_if_worst(@study.value, @extent, gauge, number)
            or done.batch.start <= number < done.batch.end) {
        sum.names_if_worst(@study.value, @extent, gauge, number)
      }
    }
  } by {
    tally.adding_keeps_worst(@study.value, @extent, gauge, number, @tally, done.tally, sum)
  }

  @tally = sum
  @out.remove(at)
}

pub fn Ledger.totals(self) -> Tally { @tally }

// Every batch has to have been handed in.
pub fn Ledger.close(self) -> Part {
  if not @out.is_empty() { panic("a batch wasn't handed in") }
  Part { study: @study, extent: @extent, batch: Batch { start: 0, end: @dealt }, tally: @tally }
}
