import ./helpers { tally_of, tied_cavity, tied_with_apertures, whole_study }
import ./sweep { Display, Screen }

test "a sweep stops at the same sample, in whatever order the tasks run" {
  // The last two of every four samples are unstable, and the apertures clip the first two.
  (lines, limit, end) = each(
    (tied_cavity, 1, 3),
    (tied_cavity, 5, 11),
    (tied_cavity, 8, 16),
    (tied_cavity, 9, 16),
    (tied_with_apertures, 5, 7),
  )
  study = whole_study(lines, 4)
  totals = simulate(() => run(study, limit, 3, 1s, _ => {}))
  expect totals == tally_of(study, 0, end)
}

test "running totals never go backward, or count a sample past the stop" with Screen = Display {} {
  study = whole_study(tied_with_apertures, 4)
  totals = simulate(() => run(study, 5, 3, 1us, so_far => Screen.note(so_far)))
  shown = Screen.all()
  expect shown[0].finished == 0 and shown.map(so_far => so_far.finished).is_sorted()

  // These are the totals for every choice among the report's samples.
  var choices: List<Tally> = [tally_of(study, 0, 0)]
  for number in 0..totals.finished {
    sample = tally_of(study, number, number + 1)
    choices += choices.map(others => others.plus(sample))
  }

  for so_far in shown { expect choices.has(so_far) }
}

test "a canceled sweep doesn't pass for a stopped one" {
  expect tasks.limit_waits(1ms, () => {
    _ = tasks.sleep(1s)
    run(whole_study(tied_cavity, 4), 1, 2, 1s, _ => {})
  }) fails Interrupted {}
}

test "tasks that count at the same time find the same stop, in whatever order they run" {
  (limit, end) = each((1, 3), (5, 11), (8, 16), (9, 16))
  time = each(0s, 1s)
  found = simulate(() => {
    var ahead = Lookahead(Frozen.of(whole_study(tied_cavity, 4)), limit)
    while not ahead.is_over() { ahead = count_ahead(ahead, time, 3) }
    ahead.counted
  })

  expect found == end
}
