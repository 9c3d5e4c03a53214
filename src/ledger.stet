// Keeps account of a sweep's batches, which tasks take and hand in in any order.
//
// A proof can't follow a value through the tasks' lock, and knows only what its type says. So the
// totals that pass through carry their study and their samples, which are checked on arrival.
import ./grid { Count, Span }
import ./ranking { Bars }
import ./study { Gauge, Group, Study }
import ./tally { Tally }

// The totals for one batch of the `span` that's being swept.
pub type Part { study: Frozen<Study>, span: Span, batch: Span, tally: Tally }
  claim @tally.is_of(@study.value, @span, @batch.start, @batch.end)

pub fn Part.measure(study: Frozen<Study>, batch: Span, bars: Bars) -> Part {
  proved require if study.value.all_bounds_hold() { bars.are_reached(study.value) }

  Part { study, span: bars.span, batch, tally: Tally.of(study.value, batch.start, batch.end, bars) }
}

// Takes a part that has to be all of this span of `study`.
pub fn Part.totals_of(self, study: Study, span: Span) -> Tally {
  claim result.is_of(study, span, span.start, span.end)

  if not @study.value.is_same(study) or @span != span or @batch != span {
    panic("these are the totals of other samples")
  }

  @tally
}

// The span's samples below `dealt` have been given to a task. Each is in `tally`, or else in a
// batch that's still `out`.
pub type Ledger { study: Frozen<Study>, span: Span, dealt: Int, out: List<Span>, tally: Tally }
  claim 0 <= @span.start <= @dealt <= @span.end <= @study.grid.samples
  claim @tally.finished + @out.sum(batch => batch.end - batch.start) == @dealt - @span.start
  claim @tally.unstable
      + @tally.clipped
      + @out.sum(batch => @study.value.failures(batch.start, batch.end))
    == @study.value.failures(@span.start, @dealt)
  claim @tally.apertures.size == @study.cavity.apertures.size
  claim if @study.value.all_bounds_hold() {
    every group: Group {
      @tally.count(group) + @out.sum(batch => @study.value.count(group, batch.start, batch.end))
        == @study.value.count(group, @span.start, @dealt)
    }
  }

  claim if @study.value.all_bounds_hold() {
    every gauge: Gauge { @tally.names_a_stable_sample(@study.value, @span, gauge) }
  }

  claim if @study.value.all_bounds_hold() {
    every gauge: Gauge {
      every number in @span.start..@dealt {
        @tally.names_if_worst(@study.value, @span, gauge, number)
          or any batch in @out { batch.start <= number < batch.end }
      }
    }
  }

pub fn Ledger.new(study: Frozen<Study>, span: Span) -> Ledger {
  require 0 <= span.start <= span.end <= study.grid.samples

  Ledger { study, span, dealt: span.start, out: [], tally: Tally(study.cavity.apertures.size) }
}

// Goes on from the totals of the study's first samples, as far as `end`.
pub fn Ledger.after(study: Frozen<Study>, take first: Tally, end: Int) -> Ledger {
  require first.finished <= end <= study.grid.samples
  proved require first.is_of_first(study.value)

  Ledger { study, span: Span { start: 0, end }, dealt: first.finished, out: [], tally: first }
}

pub fn Ledger.set(edit self, take other: Ledger) { self = other }

pub fn Ledger.deal(edit self, size: Count) -> Span? {
  claim (result is none) == (old @dealt == @span.end)
  claim if result is some(batch) { old @dealt == batch.start < batch.end == @dealt }

  if @dealt == @span.end { return none }
  batch = Span { start: @dealt, end: @dealt + min(size, @span.end - @dealt) }
  @dealt = batch.end
  @out.push(batch)
  batch
}

pub fn Ledger.add(edit self, done: Part) {
  claim every gauge: Gauge { @tally.has_worst_of(old @tally, done.tally, gauge) }

  if not done.study.value.is_same(@study.value) { panic("the batch is of another study") }
  if done.span != @span { panic("the batch is of another span") }
  at = @out.find(done.batch) else panic("a batch is handed in once, after it's dealt")
  sum = @tally.plus(done.tally)
  prove every gauge: Gauge {
    every number in @span.start..@dealt {
      if @study.value.all_bounds_hold()
          and (@tally.names_if_worst(@study.value, @span, gauge, number)
            or done.batch.start <= number < done.batch.end) {
        sum.names_if_worst(@study.value, @span, gauge, number)
      }
    }
  } by {
    tally.adding_keeps_worst(@study.value, @span, gauge, number, @tally, done.tally, sum)
  }

  @tally = sum
  @out.remove(at)
}

pub fn Ledger.totals(self) -> Tally { @tally }

// Every batch has to have been handed in.
pub fn Ledger.close(self) -> Part {
  if not @out.is_empty() { panic("a batch wasn't handed in") }
  Part {
    study: @study,
    span: @span,
    batch: Span { start: @span.start, end: @dealt },
    tally: @tally,
  }
}
