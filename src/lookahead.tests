import sim
import ./helpers { draw_apertures, draw_cavity, draw_study, tally_of, whole_study }

test "counting ends where sweeping one sample at a time does, whatever the tasks do" (_run: u32) {
  lines = if Sim.below(2) == 0 { draw_cavity() } else { draw_apertures(draw_cavity()) }
  study = Frozen.of(draw_study(lines))
  limit = 1 + Sim.below(sim.one_of([2, 31]))
  var end = 0, failed = 0
  while failed < limit and end < study.grid.samples {
    if tally_of(study.value, end, end + 1).clear == 0 { failed += 1 }
    end += 1
  }

  // Several jobs are out at once. They come back in any order, and may be broken off anywhere.
  var ahead = Lookahead(study, limit), out = List<Job>()
  while not ahead.is_over() {
    for _ in 0..=Sim.below(4) {
      if ahead.deal(sim.one_of([1, 3, 100]), 1) is some(job) { out.push(job) }
    }

    ahead.add(Counted.of(study, out.swap_remove(Sim.below(out.size)), () => Sim.below(4) > 0))
    expect ahead.counted <= end
  }

  expect (lines, limit, ahead.counted, ahead.failed) == (lines, limit, end, failed)
}

// The gap is too long from its 101st step on.
fn failing_from_100() -> Frozen<Study> {
  Frozen.of(whole_study("mirror flat; gap 100..355; mirror 200", 256))
}

test "a count that may have run past the stop is done again" {
  (study, limit) = (failing_from_100(), each(1..=156))
  var ahead = Lookahead(study, limit), jobs = List<Job>()
  while ahead.deal(1024, 1) is some(job) { jobs.push(job) }
  for job in jobs { ahead.add(Counted.of(study, job, () => true)) }
  if ahead.deal(1024, 1) is some(job) { ahead.add(Counted.of(study, job, () => true)) }
  expect ahead.is_over() and ahead.counted == 100 + limit
}

test "a count looks no further than its last failure, or than its time allows" {
  job = Job { batch: Batch { start: 90, end: 200 }, most: 2 }
  expect Counted.of(failing_from_100(), job, () => true).end == 102
  expect Counted.of(failing_from_100(), job, () => false).end == 101

  long = Frozen.of(whole_study("mirror flat; {"gap 1; ".repeat(30)}mirror 200 tilt 0..1", 256))
  expect Counted.of(long, job, () => false).end == 91
}

test "the clear samples after the last failure aren't counted" {
  study = Frozen.of(whole_study("mirror flat; gap 0..100; mirror 200", 9))
  var ahead = Lookahead(study, 1)
  while ahead.deal(9, 1) is some(job) { ahead.add(Counted.of(study, job, () => true)) }
  expect ahead.counted == 1
}

test "counting can go on from a sweep that's behind it or ahead of it" {
  (study, swept) = (failing_from_100(), each(0, 1, 50, 104))
  var ahead = Lookahead(study, 5)
  jobs = List.filled_by(3, _ => ahead.deal(1, 1) else panic("there are more"))
  for at in [0, 2] { ahead.add(Counted.of(study, jobs[at], () => true)) }
  ahead.catch_up(tally_of(study.value, 0, swept))
  if swept <= 1 { ahead.add(Counted.of(study, jobs[1], () => true)) }
  while ahead.deal(9, 1) is some(job) { ahead.add(Counted.of(study, job, () => true)) }
  expect (ahead.counted, ahead.failed) == (105, 5)
}

test "a count that ends on the stop isn't done again" {
  study = Frozen.of(whole_study("mirror flat; gap 200..300; mirror 200", 9))
  var ahead = Lookahead(study, 3)
  jobs = List.filled_by(4, _ => ahead.deal(1, 4) else panic("there are more"))
  for job in jobs { ahead.add(Counted.of(study, job, () => true)) }
  expect ahead.is_over() and ahead.counted == 3
}
