import sim
import ./exact
import ./helpers { draw_cavity, draw_study, whole_study }

test "a verdict from the slopes is the exact one" (_run: u32) {
  study = draw_study(draw_cavity())
  for number in 0..study.grid.samples {
    setting = study.setting(number)
    is_stable = study.cavity.slopes(setting).is_stable() else continue
    expect is_stable == exact.half_trace(study.cavity, setting).is_proper()
  }
}

test "rays that are scaled back give the exact verdict too" (_run: u32) {
  // They grow by as much as 10^600, through lenses that diverge and then others.
  (count, power) = (1 + Sim.below(30), 1 + Sim.below(20))
  growing = "lens -1; gap 1e{power}; ".repeat(count)
  later = "gap 1e{power}; lens {sim.one_of(["-1", "1", "0.7"])}; ".repeat(Sim.below(count + 1))
  study = whole_study("mirror flat; {growing}{later}{draw_cavity()}", 1)
  claim study.bounds_hold(0)
}

test "the slopes decide all but the edges" {
  study = whole_study("mirror 100; gap 0..250; mirror 100", 6)
  expect List.filled_by(6, number => study.cavity.slopes(study.setting(number)).is_stable())
    == [none, some(true), none, some(true), none, some(false)]
}
