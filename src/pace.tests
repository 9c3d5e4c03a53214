// Counting takes 1 ms a sample.
fn pace_at(size: Count) -> Pace { Pace { size, counted: 1000, counting_time: 1s } }

test "stages double while they're short, and otherwise halve" {
  (size, took, next) = each((1, 1ms, 2), (1000, 29ms, 2000), (1000, 30ms, 500), (1, 9s, 1))
  var pace = pace_at(size)
  _ = pace.after_kept(took)
  expect pace.size == next
}

test "counting gets most of the time only if it's over twice as fast" {
  (took, counting) = each((16ms, 1ms), (32ms, 2ms), (33ms, 132ms))
  var pace = pace_at(16)
  expect pace.after_kept(took) == counting
}

test "after a dropped stage, counting gets most of the time, and stages start small again" {
  var pace = pace_at(1000)
  expect pace.after_dropped(10ms) == 40ms and pace.size == 1
}

test "only a stage of one sample may take any time" {
  expect pace_at(1).time_limit() == forever and pace_at(2).time_limit() == 120ms
}
