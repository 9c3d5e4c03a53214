import ./helpers { whole_study }

fn scout_all(study: Study) -> Bars { scout(study, study.grid.samples) }

test "scouting finds a drift that few samples reach" {
  // The drift rises evenly to 0.1 mm.
  bars = scout_all(whole_study("mirror flat; gap 99..101; mirror 200 tilt 0..0.5", 3001))
  expect 0.099 < bars.drift <= 0.1
}

test "scouting finds a reach for each aperture too" {
  lines = "mirror flat aperture 1 offset -1; gap 99..101; mirror 200 tilt 0..0.5 aperture 1"
  expect scout_all(whole_study(lines, 3001)).reaches is [near, far]
    and 1.099 < near <= 1.1
    and 0.099 < far <= 0.1
}
