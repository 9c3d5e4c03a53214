// Runs a sweep's tasks, each on a thread of its own.
import cores
import tasks
import ./grid { Count }

pub type TaskCount = Int where 1 <= it <= 256  // No program has more cores.

// The sweep was canceled before all of its samples were finished.
pub data Interrupted {}

// Returns how many of the tasks get a thread, since one thread is kept for the running totals.
pub fn at_work(task_count: TaskCount) -> Count { min(task_count, cores.most_threads) }

// Runs `work` once for each task that's at work. Core 0 is the caller's own, and is left idle so
// that it's free to show the running totals on time.
pub fn run(task_count: TaskCount, work: concurrent fn() fails Interrupted) {
  cores.each(1 + at_work(task_count), core => {
    if core > 0 { work() }
  })
}

// Once threads have been started many times, as the turns of `--stop-after` do, exact arithmetic on
// them is half as fast, unless it has its own heap.
pub fn in_own_heap<R: Copy + Owned>(compute: concurrent fn() -> R) -> R {
  tasks.isolated(compute) catch tasks.StopReport(report) { panic("a batch was stopped: {report}") }
}
