// Shares a study's samples among tasks, each on a core of its own.
import cores
import random
import tasks
import ./grid { Count, Span }
import ./ledger { Ledger, Part }
import ./ranking { Bars, least_is_reached }
import ./stopping { Search }
import ./study { Study }
import ./tally { Tally }

pub type TaskCount = Int where 1 <= it <= 256  // No program has more cores.

// Taking the lock costs more than measuring a sample, so tasks hand in their samples in batches.
const max_batch_size = 1024

// About one sample in this many drifts more than all that were scouted.
const max_scouted = 1024

// Stages of about this length are worth starting the tasks for, and are soon shown or dropped.
const stage_time = 100ms

locked port Shared = Ledger { deal, add, totals, close }

// A stage's samples may be past the stop, so running totals show only the stages that were kept.
shared port Kept = Latest { set, totals }

type Latest { tally: Tally }

fn Latest.set(edit self, take tally: Tally) { @tally = tally }

fn Latest.totals(self) -> Tally { @tally }

// The sweep was canceled before all of its samples were finished.
pub data Interrupted {}

// Returns the totals for all of the samples. Meanwhile, it passes the running totals to `show`, at
// the start and after each `interval`.
pub fn run(
  study: Study,
  task_count: TaskCount,
  interval: Duration,
  show: concurrent fn(Tally),
) -> Tally {
  claim if succeeds { result.finished == study.grid.samples }
  claim if succeeds { result.is_final(study) }

  frozen = Frozen.of(study)
  whole = with Shared = Ledger(frozen, study.grid.all()) {
    tasks.cancel_when(
      () => share_out(frozen, study.grid.all(), task_count),
      () => watch(interval, () => show(Shared.totals())),
    )
    Shared.close()
  }

  totals = whole.totals_of(study, study.grid.all())
  proof tally.whole_is_final(study, totals)
  totals
}

// Like `run`, but ends with the sample at which `limit` have failed, if there is one.
pub fn run_until(
  study: Study,
  limit: Count,
  task_count: TaskCount,
  interval: Duration,
  show: concurrent fn(Tally),
) -> Tally {
  claim if succeeds {
    result.is_final(study) and stopping.ends_right(study, limit, result)
  }

  with Kept = Latest { tally: Tally(study.cavity.apertures.size) } {
    tasks.cancel_when(
      () => sweep_stages(Frozen.of(study), limit, task_count),
      () => watch(interval, () => show(Kept.totals())),
    )
  }
}

fn sweep_stages(study: Frozen<Study>, limit: Count, task_count: TaskCount) -> Tally {
  claim if succeeds {
    result.is_final(study.value) and stopping.ends_right(study.value, limit, result)
  }

  var search = Search(study, limit), size: Count = 1
  while search.next_stage(size) is some(stage) {
    started = Clock.monotonic()
    so_far = Span { start: 0, end: stage.end }
    swept = with Shared = Ledger.after(study, copy search.tally, stage.end) {
      share_out(study, so_far, task_count)
      Shared.close()
    }

    search.add(stage, swept.totals_of(study.value, so_far))
    Kept.set(search.tally)
    size = next_stage_size(stage.size(), Clock.monotonic() - started, task_count)
  }

  proof tally.whole_is_final(study.value, search.tally)
  search.tally
}

// Stages double, so that an early stop comes early. Slow ones only get as far as a full batch for
// each task, since some of a batch's cost is the same for any size.
fn next_stage_size(last: Count, took: Duration, task_count: TaskCount) -> Count {
  if took < stage_time { return 2 * last }
  min(2 * last, max(last / 2, task_count * max_batch_size))
}

// A proof knows only the type of what comes from another thread, so bars come with their study.
type Scouted { study: Frozen<Study>, bars: Bars }
  claim if @study.value.all_bounds_hold() { @bars.are_reached(@study.value) }

// Measures the rest of a span's samples on other threads, so that this one is free to show the
// totals on time.
fn share_out(study: Frozen<Study>, span: Span, task_count: TaskCount) {
  left = span.size() - Shared.totals().finished
  scouted = cores.compute(() => Scouted { study, bars: scout(study.value, span) })
    else fail Interrupted {}
  workers = min(task_count, cores.most_threads)
  batch_size = min(left.ceil_div(workers), max_batch_size)
  cores.each(1 + workers, core => {
    if core > 0 { work(scouted.study, batch_size, scouted.bars) }
  })
}

// Returns a drift that the span's worst is sure to reach, and the same for each aperture, from a
// few of its samples. Neighboring samples often tie, and this saves settling the ties among those
// that can't be the worst. The samples are drawn, since even spacing could meet the same step every
// time.
fn scout(study: Study, span: Span) -> Bars {
  require 0 <= span.start <= span.end <= study.grid.samples

  claim result.span == span
  claim if study.all_bounds_hold() { result.are_reached(study) }

  var rng = random.new(0)
  var bars = Bars { span, reaches: List.filled(study.cavity.apertures.size, -F64.infinity()) }
  for _ in 0..min(span.size().isqrt(), max_scouted) {
    number = span.start + rng.below(span.size())
    :stable(estimate) = study.measure(number) else continue
    proof if study.all_bounds_hold() { least_is_reached(study, span, :drift, number, estimate) }
    if estimate.least() > bars.drift { bars.drift = estimate.least() }
    for aperture, reach in study.estimate_reaches(number) {
      proof if study.all_bounds_hold() {
        least_is_reached(study, span, :reach(aperture), number, reach)
      }

      if reach.least() > bars.reaches[aperture] { bars.reaches[aperture] = reach.least() }
    }
  }

  bars
}

fn watch(interval: Duration, show: fn()) {
  show()
  while tasks.sleep(interval) is :woke { show() }
}

fn work(study: Frozen<Study>, batch_size: Count, bars: Bars) {
  proved require if study.value.all_bounds_hold() { bars.are_reached(study.value) }

  var next = Shared.deal(batch_size)
  while next is some(batch) {
    if not tasks.yield_now() { fail Interrupted {} }

    done = Part.measure(study, batch, bars)
    next = atomic Shared {
      Shared.add(done)
      Shared.deal(batch_size)
    }
  }
}
