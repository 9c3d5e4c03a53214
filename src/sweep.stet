// Shares a study's samples among tasks in batches, and adds up their totals.
import cores
import tasks
import ./grid { Count }
import ./ledger { Ledger, Part }
import ./scouting { Scouted }
import ./study { Study }
import ./tally { Tally }
import ./threads { Interrupted, TaskCount, in_own_heap }

// Taking the lock costs more than measuring a sample, so tasks hand in their samples in batches.
pub const max_batch_size = 1024

// The ledger that the tasks take their batches from, and hand them in to.
pub locked port OpenLedger = Ledger { set, deal, add, totals, close }

// Where a task measures its batches.
// - `thread` is for a sweep with no limit, which starts its threads once and needs nothing more.
// - `helper` is for a stage, which has a deadline. Only on a helper thread does that end a batch in
//   the middle, but long fractions are slow there.
// - `own_heap` is for the rest of a sweep after its stages. That has no deadline, but its threads
//   have been started many times by then (see `threads.in_own_heap`).
pub type Place = thread | helper | own_heap

// Returns the totals for all of the samples. Meanwhile, `show` gets the running totals.
pub fn run(
  study: Study,
  task_count: TaskCount,
  interval: Duration,
  show: concurrent fn(Tally),
) -> Tally {
  claim if succeeds { result.finished == study.grid.samples }
  claim if succeeds { result.is_final(study) }

  frozen = Frozen.of(study)
  with OpenLedger = Ledger(frozen, Tally(study), study.grid.samples) {
    tasks.cancel_when(
      () => finish(frozen, study.grid.samples, task_count, :thread),
      () => watch(interval, show),
    )
  }
}

// Passes the open ledger's totals to `show`, at the start and after each `interval`.
pub fn watch(interval: Duration, show: fn(Tally)) {
  show(OpenLedger.totals())
  while tasks.sleep(interval) is :woke { show(OpenLedger.totals()) }
}

// The open ledger has to be for the first `extent` samples. Sweeps those that it hasn't dealt, and
// returns the totals of them all.
pub fn finish(study: Frozen<Study>, extent: Int, task_count: TaskCount, place: Place) -> Tally {
  claim if succeeds { result.finished == extent and result.is_final(study.value) }

  share_out(study, extent, task_count, place)
  OpenLedger.close().totals_of(study.value, extent)
}

// Goes on from `first` as far as `extent`, in a ledger of its own that nobody watches. Returns none
// if that takes longer than `time`.
pub fn aside(
  study: Frozen<Study>,
  first: Tally,
  extent: Int,
  time: Duration,
  task_count: TaskCount,
) -> Tally? {
  proved require first.is_final(study.value)

  claim if result is some(totals) {
    totals.finished == extent <= study.grid.samples and totals.is_final(study.value)
  }

  with OpenLedger = Ledger(study, first, extent) {
    tasks.limit_waits(time, () => finish(study, extent, task_count, :helper)) catch Interrupted {} {
      none
    }
  }
}

// Even the scouting is done on another thread, so that this one is free to show the totals on time.
fn share_out(study: Frozen<Study>, extent: Int, task_count: TaskCount, place: Place) {
  left = extent - OpenLedger.totals().finished
  if left == 0 { return }

  scouted = cores.compute(() => Scouted.of(study, extent)) else fail Interrupted {}
  batch_size = min(left.ceil_div(threads.at_work(task_count)), max_batch_size)
  threads.run(task_count, () => work(scouted, batch_size, place))
}

fn work(scouted: Scouted, batch_size: Count, place: Place) {
  var next = OpenLedger.deal(batch_size)
  while next is some(batch) {
    if not tasks.yield_now() { fail Interrupted {} }

    done = match place {
      :thread => Part.measure(scouted, batch)
      :helper => cores.compute(() => Part.measure(scouted, batch)) else fail Interrupted {}
      :own_heap => in_own_heap(() => Part.measure(scouted, batch))
    }

    next = atomic OpenLedger {
      OpenLedger.add(done)
      OpenLedger.deal(batch_size)
    }
  }
}
