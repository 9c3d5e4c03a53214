// Shares a study's samples among tasks, each on a core of its own.
import cores
import tasks
import ./grid { Batch, Count }
import ./ledger { Ledger, Part }
import ./lookahead { Counted, Lookahead }
import ./pace { Pace, stage_time }
import ./scouting { Scouted }
import ./study { Study }
import ./tally { Tally }
import ./threads { Interrupted, TaskCount, in_own_heap }

// Taking the lock costs more than measuring a sample, so tasks hand in their samples in batches.
const max_batch_size = 1024

locked port Shared = Ledger { set, deal, add, totals, close }

locked port Ahead = Lookahead { deal, add, close }

// Where a task measures its batches.
// - `thread` is for a sweep with no limit, which starts its threads once and needs nothing more.
// - `helper` is for a stage, which has a deadline. Only on a helper thread does that end a batch in
//   the middle, but long fractions are slow there.
// - `own_heap` is for the rest of a sweep after its stages. That has no deadline, but its threads
//   have been started many times by then (see `threads.in_own_heap`).
type Place = thread | helper | own_heap

// Returns the totals for all of the samples. Meanwhile, it passes the running totals to `show`, at
// the start and after each `interval`.
pub fn run(
  study: Study,
  task_count: TaskCount,
  interval: Duration,
  show: concurrent fn(Tally),
) -> Tally {
  claim if succeeds { result.finished == study.grid.samples }
  claim if succeeds { result.is_final(study) }

  frozen = Frozen.of(study)
  with Shared = Ledger(frozen, Tally(study), study.grid.samples) {
    tasks.cancel_when(
      () => finish(frozen, study.grid.samples, task_count, :thread),
      () => watch(interval, () => show(Shared.totals())),
    )
  }
}

// Like `run`, but ends with the sample at which `limit` have failed, if there is one.
pub fn run_until(
  study: Study,
  limit: Count,
  task_count: TaskCount,
  interval: Duration,
  show: concurrent fn(Tally),
) -> Tally {
  claim if succeeds { result.is_final(study) and ends_right(study, limit, result) }

  frozen = Frozen.of(study)
  with Shared = Ledger(frozen, Tally(study), study.grid.samples) {
    tasks.cancel_when(
      () => sweep_until(frozen, limit, task_count),
      () => watch(interval, () => show(Shared.totals())),
    )
  }
}

// Either exactly `limit` of the samples failed and the last is one of them, or fewer did and these
// are all of the samples. This is rule 7 in NOTES.md.
spec fn ends_right(study: Study, limit: Int, totals: Tally) -> Bool {
  if totals.unstable + totals.clipped == limit {
    totals.finished <= study.grid.samples
      and if study.all_bounds_hold() { not study.is_clear(totals.finished - 1) }
  } else {
    totals.unstable + totals.clipped < limit and totals.finished == study.grid.samples
  }
}

// Counts ahead and sweeps a stage by turns, until the end is known, and then sweeps the rest.
// Totals can't be cut back, so a stage that reaches the limit is dropped. The running totals in
// `Shared` have only the stages that were kept.
fn sweep_until(study: Frozen<Study>, limit: Count, task_count: TaskCount) -> Tally {
  claim if succeeds {
    result.is_final(study.value) and ends_right(study.value, limit, result)
  }

  // With more tasks than cores, those that are past the stop would hold up the others.
  workers = min(task_count, cores.count())
  var kept = Tally(study.value), ahead = Lookahead(study, limit), pace = Pace()
  var time_to_count = 0s
  loop {
    invariant identical(ahead.study.value, study.value) and ahead.limit == limit

    (before, started) = (ahead.counted, Clock.monotonic())
    ahead = count_ahead(ahead, time_to_count, workers)
    if ahead.is_over() { break }

    counted = Clock.monotonic()
    pace.note_counting(ahead.counted - before, counted - started)

    end = kept.finished + min(pace.size, study.grid.samples - kept.finished)
    swept = try_stage(study, kept, end, pace.time_limit(), workers)
    took = Clock.monotonic() - counted
    if swept is some(totals) and totals.failed() < limit {
      kept = totals
      ahead.catch_up(kept)
      Shared.set(Ledger(study, copy kept, end))
      time_to_count = pace.after_kept(took)
    } else {
      time_to_count = pace.after_dropped(took)
    }
  }

  Shared.set(Ledger(study, kept, ahead.counted))
  finish(study, ahead.counted, task_count, :own_heap)
}

// Returns the totals of the samples below `end`, or none if they take longer than `time`.
fn try_stage(
  study: Frozen<Study>,
  kept: Tally,
  end: Int,
  time: Duration,
  task_count: TaskCount,
) -> Tally? {
  proved require kept.is_final(study.value)

  claim if result is some(totals) {
    totals.finished == end <= study.grid.samples and totals.is_final(study.value)
  }

  with Shared = Ledger(study, kept, end) {
    tasks.limit_waits(time, () => finish(study, end, task_count, :helper)) catch Interrupted {} {
      none
    }
  }
}

// `Shared` has to be for the samples below `end`. Sweeps the rest of them, and returns their
// totals.
fn finish(study: Frozen<Study>, end: Int, task_count: TaskCount, place: Place) -> Tally {
  claim if succeeds { result.finished == end and result.is_final(study.value) }

  share_out(study, end, task_count, place)
  Shared.close().totals_of(study.value, end)
}

fn count_ahead(take ahead: Lookahead, time: Duration, task_count: TaskCount) -> Lookahead {
  claim if succeeds {
    identical(result.study.value, ahead.study.value) and result.limit == ahead.limit
  }

  (study, limit) = (copy ahead.study, ahead.limit)
  further = with Ahead = ahead {
    threads.run(task_count, () => count(study, time, threads.at_work(task_count)))
    Ahead.close()
  }

  if not further.study.value.is_same(study.value) or further.limit != limit {
    panic("this is the count of another sweep")
  }

  further
}

// A slow batch is handed in a piece at a time, so that a task soon learns if it's past the stop.
fn count(study: Frozen<Study>, time: Duration, task_count: Count) {
  deadline = Clock.monotonic() + time
  while Ahead.deal(max_batch_size, task_count) is some(job) {
    pause = min(Clock.monotonic() + stage_time, deadline)
    Ahead.add(in_own_heap(() => Counted.of(study, job, () => Clock.monotonic() < pause)))
    if not tasks.yield_now() { fail Interrupted {} }
    if Clock.monotonic() >= deadline { return }
  }
}

// Measures the rest of the first `extent` samples. Even the scouting is done on another thread, so
// that this one is free to show the totals on time.
fn share_out(study: Frozen<Study>, extent: Int, task_count: TaskCount, place: Place) {
  left = extent - Shared.totals().finished
  if left == 0 { return }

  scouted = cores.compute(() => Scouted.of(study, extent)) else fail Interrupted {}
  batch_size = min(left.ceil_div(threads.at_work(task_count)), max_batch_size)
  threads.run(task_count, () => work(scouted, batch_size, place))
}

fn watch(interval: Duration, show: fn()) {
  show()
  while tasks.sleep(interval) is :woke { show() }
}

fn work(scouted: Scouted, batch_size: Count, place: Place) {
  var next = Shared.deal(batch_size)
  while next is some(batch) {
    if not tasks.yield_now() { fail Interrupted {} }

    done = match place {
      :thread => Part.measure(scouted, batch)
      :helper => cores.compute(() => Part.measure(scouted, batch)) else fail Interrupted {}
      :own_heap => in_own_heap(() => Part.measure(scouted, batch))
    }

    next = atomic Shared {
      Shared.add(done)
      Shared.deal(batch_size)
    }
  }
}
