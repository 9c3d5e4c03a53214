// Sweeps a study until a number of its samples have failed, for `--stop-after`.
//
// Totals can't be cut back, so a sweep has to know its extent before it starts. This finds that by
// counting failures ahead. So that the running totals move meanwhile, the counting takes turns with
// short sweeps, called stages. Once the extent is known, the rest is swept in one go.
import cores
import tasks
import ./grid { Count }
import ./ledger { Ledger }
import ./lookahead { Counted, Lookahead }
import ./pace { Pace, stage_time }
import ./study { Study }
import ./sweep { OpenLedger, max_batch_size }
import ./tally { Tally }
import ./threads { Interrupted, TaskCount, in_own_heap }

// The count that the tasks add to, during one turn of counting ahead.
locked port Ahead = Lookahead { deal, add, close }

// Like `sweep.run`, but ends with the sample at which `limit` have failed, if there is one.
pub fn run(
  study: Study,
  limit: Count,
  task_count: TaskCount,
  interval: Duration,
  show: concurrent fn(Tally),
) -> Tally {
  claim if succeeds { result.is_final(study) and ends_right(study, limit, result) }

  // This is the report's ledger, and the only one that this module touches. Its totals are the ones
  // on show, so it never gets a sample that may be past the stop.
  frozen = Frozen.of(study)
  with OpenLedger = Ledger(frozen, Tally(study), study.grid.samples) {
    tasks.cancel_when(
      () => sweep_until(frozen, limit, task_count),
      () => sweep.watch(interval, show),
    )
  }
}

// Either exactly `limit` of the samples failed and the last is one of them, or fewer did and these
// are all of the samples. This is rule 7 in NOTES.md.
spec fn ends_right(study: Study, limit: Int, totals: Tally) -> Bool {
  if totals.unstable + totals.clipped == limit {
    totals.finished <= study.grid.samples
      and if study.all_bounds_hold() { not study.is_clear(totals.finished - 1) }
  } else {
    totals.unstable + totals.clipped < limit and totals.finished == study.grid.samples
  }
}

fn sweep_until(study: Frozen<Study>, limit: Count, task_count: TaskCount) -> Tally {
  claim if succeeds {
    result.is_final(study.value) and ends_right(study.value, limit, result)
  }

  // With more tasks than cores, those that are past the stop would hold up the others.
  (kept, ahead) = take_turns(study, limit, min(task_count, cores.count()))
  OpenLedger.set(Ledger(study, kept, ahead.counted))
  sweep.finish(study, ahead.counted, task_count, :own_heap)
}

// Counts ahead and sweeps a stage by turns, until the count is over. A stage is dropped if it's too
// slow or reaches the limit. Returns the totals of the stages that were kept, and the count.
fn take_turns(study: Frozen<Study>, limit: Count, task_count: TaskCount) -> (Tally, Lookahead) {
  claim if succeeds { result.0.is_final(study.value) }
  claim if succeeds {
    result.1.is_over() and identical(result.1.study.value, study.value) and result.1.limit == limit
  }

  var kept = Tally(study.value), ahead = Lookahead(study, limit), pace = Pace()
  var time_to_count = 0s
  loop {
    invariant identical(ahead.study.value, study.value) and ahead.limit == limit

    (counted_before, count_started) = (ahead.counted, Clock.monotonic())
    ahead = count_ahead(ahead, time_to_count, task_count)
    if ahead.is_over() { return (kept, ahead) }

    stage_started = Clock.monotonic()
    pace.note_counting(ahead.counted - counted_before, stage_started - count_started)

    stage_end = kept.finished + min(pace.size, study.grid.samples - kept.finished)
    stage = sweep.aside(study, kept, stage_end, pace.time_limit(), task_count)
    took = Clock.monotonic() - stage_started
    if stage is some(totals) and totals.failed() < limit {
      kept = totals
      ahead.catch_up(kept)
      put_on_show(study, kept)
      time_to_count = pace.after_kept(took)
    } else {
      time_to_count = pace.after_dropped(took)
    }
  }
}

fn put_on_show(study: Frozen<Study>, kept: Tally) {
  proved require kept.is_final(study.value)

  OpenLedger.set(Ledger(study, kept, kept.finished))
}

// Counts for about `time`, or until the count is over. What comes back through the tasks' lock is
// checked, since a proof knows only its type.
fn count_ahead(take ahead: Lookahead, time: Duration, task_count: TaskCount) -> Lookahead {
  claim if succeeds {
    identical(result.study.value, ahead.study.value) and result.limit == ahead.limit
  }

  (study, limit) = (copy ahead.study, ahead.limit)
  further = with Ahead = ahead {
    threads.run(task_count, () => count(study, time, threads.at_work(task_count)))
    Ahead.close()
  }

  if not further.study.value.is_same(study.value) or further.limit != limit {
    panic("this is the count of another sweep")
  }

  further
}

// A slow batch is handed in a piece at a time, so that a task soon learns if it's past the stop.
fn count(study: Frozen<Study>, time: Duration, task_count: Count) {
  deadline = Clock.monotonic() + time
  while Ahead.deal(max_batch_size, task_count) is some(job) {
    pause = min(Clock.monotonic() + stage_time, deadline)
    Ahead.add(in_own_heap(() => Counted.of(study, job, () => Clock.monotonic() < pause)))
    if not tasks.yield_now() { fail Interrupted {} }
    if Clock.monotonic() >= deadline { return }
  }
}
