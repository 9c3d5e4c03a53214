import ./exact
import ./helpers { draw_cavity, draw_study, whole_study }

test "a verdict from the slopes is the exact one" (_run: u32) {
  study = draw_study(draw_cavity())
  for number in 0..study.grid.samples {
    setting = study.setting(number)
    is_stable = study.cavity.slopes(setting).is_stable() else continue
    expect is_stable == exact.half_trace(study.cavity, setting).is_proper()
  }
}

test "the slopes decide all but the edges" {
  study = whole_study("mirror 100; gap 0..250; mirror 100", 6)
  expect List.filled_by(6, number => study.cavity.slopes(study.setting(number)).is_stable())
    == [none, some(true), none, some(true), none, some(false)]
}
