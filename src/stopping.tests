import sim
import ./helpers { draw_apertures, draw_cavity, draw_study, whole_study }

// Returns the totals that the search ends with, and the size of each stage that it asked for.
fn search_with(study: Study, limit: Count, choose_size: fn() -> Count) -> (Tally, List<Int>) {
  var search = Search(Frozen.of(study), limit), sizes = List<Int>()
  while search.next_stage(choose_size()) is some(stage) {
    search.add(stage, Tally.of(study, 0, stage.end))
    sizes.push(stage.size())
  }

  (search.tally, sizes)
}

test "a search ends where counting one sample at a time does, whatever its stages" (_run: u32) {
  lines = if Sim.below(2) == 0 { draw_cavity() } else { draw_apertures(draw_cavity()) }
  study = draw_study(lines)
  limit = 1 + Sim.below(sim.one_of([2, 31]))
  var end = 0, failed = 0
  while failed < limit and end < study.grid.samples {
    if Tally.of(study, end, end + 1).clear == 0 { failed += 1 }
    end += 1
  }

  (totals, _) = search_with(study, limit, () => sim.one_of([1, 2, 3, 7, Int.max_value()]))
  expect (lines, limit, totals) == (lines, limit, Tally.of(study, 0, end))
}

test "a stage that goes too far is halved until it ends at the stop" {
  // The gap is too long from its 101st step on.
  study = whole_study("mirror flat; gap 100..355; mirror 200", 256)
  limit = each(1..=156)
  (totals, sizes) = search_with(study, limit, () => 256)
  expect totals.finished == 100 + limit
  expect sizes.starts_with([256, 128, 64, 32, 16, 8, 4, 2, 1]) and sizes.size <= 10
}

test "the clear samples after the last failure aren't counted" {
  study = whole_study("mirror flat; gap 0..100; mirror 200", 9)
  expect search_with(study, 1, () => 9).0 == Tally.of(study, 0, 1)
}
