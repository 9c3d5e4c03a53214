// Finds where a sweep with a limit ends, by counting the samples that fail. It ranks none of them,
// so ties cost it nothing.
//
// Tasks count batches in any order, and may break one off. The counts are taken up in the samples'
// order, so none that's past the stop is ever used.
import ./grid { Batch, Count }
import ./study { Study }
import ./tally { Tally }

const elements_between_asks = 32

// A batch to count. It's no use going on once `most` of it have failed.
pub data Job { batch: Batch, most: Count }

// How many failed, of the batch's samples below `end`.
pub type Counted { study: Frozen<Study>, batch: Batch, end: Int, failed: Int, last_failed: Bool }
  claim 0 <= @batch.start < @end <= @study.grid.samples
  claim @failed == @study.value.failures(@batch.start, @end)
  claim if @last_failed and @study.value.all_bounds_hold() { not @study.value.is_clear(@end - 1) }

// Counts at least one sample, and goes on while it `has_time`. Asking that costs as much as
// following a few elements, so it's asked after several samples of a short cavity.
pub fn Counted.of(study: Frozen<Study>, job: Job, has_time: fn() -> Bool) -> Counted {
  require 0 <= job.batch.start < job.batch.end <= study.grid.samples

  var end = job.batch.start, failed = 0, last_failed = false, followed = 0
  while end < job.batch.end and failed < job.most {
    last_failed = study.value.is_failure(end)
    if last_failed { failed += 1 }
    end += 1
    followed += study.cavity.elements.size
    if followed < elements_between_asks { continue }
    if not has_time() { break }
    followed = 0
  }

  Counted { study, batch: job.batch, end, failed, last_failed }
}

// The first `counted` samples are all in the report, and `failed` of them fail. Each of the rest
// below `dealt` is with a task, or was `put_back`, or was counted `early` and is kept by its start.
pub type Lookahead {
  pub readonly study: Frozen<Study>,
  pub readonly limit: Count,
  pub readonly counted: Int = 0,
  pub readonly failed: Int = 0,
  dealt: Int = 0,
  put_back: List<Batch> = [],
  early: Map<Int, Counted> = Map(),
}
  claim 0 <= @counted <= @study.grid.samples
  claim @failed == @study.value.failures(0, @counted) and @failed <= @limit
  claim if @failed == @limit and @study.value.all_bounds_hold() {
    not @study.value.is_clear(@counted - 1)
  }

pub fn Lookahead.new(study: Frozen<Study>, limit: Count) -> Lookahead { Lookahead { study, limit } }

// Skips any samples that a sweep has already been through.
pub fn Lookahead.catch_up(edit self, swept: Tally) {
  proved require swept.is_final(@study.value), swept.finished <= @study.grid.samples
  proved require swept.failed() < @limit

  claim identical(@study, old @study) and @limit == old @limit

  if swept.finished <= @counted { return }
  (counted, failed) = (swept.finished, swept.failed())
  self = Lookahead { study: @study, limit: @limit, counted, failed, dealt: counted }
}

// Returns true if the samples that were counted are all of the report's.
pub fn Lookahead.is_over(self) -> Bool { @failed == @limit or @counted == @study.grid.samples }

// Returns the first samples that no task has counted or is counting. A new batch is at most
// `largest`, and small beside the samples before it, so that `task_count` can share an early stop.
pub fn Lookahead.deal(edit self, largest: Count, task_count: Count) -> Job? {
  if @is_over() { return none }

  most = @limit - @failed
  if @put_back.find_min_by(batch => batch.start) is some(at) {
    return Job { batch: @put_back.swap_remove(at), most }
  }

  if @dealt == @study.grid.samples { return none }
  size = min(1 + @dealt / task_count / 4, largest)
  batch = Batch { start: @dealt, end: @dealt + min(size, @study.grid.samples - @dealt) }
  @dealt = batch.end
  Job { batch, most }
}

pub fn Lookahead.add(edit self, take done: Counted) {
  batch = done.batch
  if done.end < batch.end { @put_back.push(Batch { ..batch, start: done.end }) }
  @early[batch.start] = done
  while not @is_over() and @early.swap_remove(@counted) is some(next) { @take_up(next) }
}

// A count that was dealt before all the earlier failures were known may have run past the stop.
// It's then done again.
fn Lookahead.take_up(edit self, next: Counted) {
  require not @is_over(), next.batch.start == @counted

  if not next.study.value.is_same(@study.value) { panic("the batch is of another study") }

  wanted = @limit - @failed
  if next.failed < wanted or (next.failed == wanted and next.last_failed) {
    @counted = next.end
    @failed += next.failed
  } else {
    @put_back.push(Batch { start: @counted, end: next.end })
  }
}

pub fn Lookahead.close(self) -> Lookahead { self }
