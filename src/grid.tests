fn Grid.all_steps(self) -> List<List<Int>> { List.filled_by(@samples, number => @steps(number)) }

fn whole(size: Count, ranges: Size) -> Grid { Grid.whole(size, ranges) else panic("too large") }

test "a whole grid goes through the first range fastest" {
  expect whole(2, 2).all_steps() == [[0, 0], [1, 0], [0, 1], [1, 1]]
}

test "with no ranges, there's one sample" { expect whole(5, 0).all_steps() == [[]] }

test "the largest grid reaches its last corner, and a larger one is refused" {
  expect whole(2, 62).steps((1 << 62) - 1) == List.filled(62, 1)
  expect Grid.whole(2, 63) is none
}

test "drawn samples spread evenly over the combinations" {
  var hits = Map<List<Int>, Int>()
  for steps in Grid.drawn(3, 2, samples: 9000).all_steps() { hits.increment(steps) }
  expect hits.size == 9
  expect hits.all((_, count) => 900 < count < 1100)
}

test "drawing more samples keeps the earlier ones" {
  expect Grid.drawn(101, 4, samples: 5).all_steps()
    == Grid.drawn(101, 4, samples: 50).all_steps()[..5]
}
