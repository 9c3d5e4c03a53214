import sim

test "an estimate holds the numbers between its ends, and no others" {
  around_half = Estimate { value: 0.5, error: 0.25 }
  claim every top in -8..=8 {
    around_half.holds(Ratio { top, bottom: 8 }) == (2 <= top <= 6)
  }

  claim Estimate { value: -3.0, error: 0.0 }.holds(Ratio { top: -3, bottom: 1 })
  claim not Estimate { value: 0.1, error: 0.0 }.holds(Ratio { top: 1, bottom: 10 })
  claim Estimate { value: 5e-324, error: 0.0 }.holds(Ratio { top: 1, bottom: 1 << 1074 })
  claim Estimate.unknown().holds(Ratio { top: -1 << 2000, bottom: 1 })
}

// Returns an estimate that has this number in the middle or at either end.
fn draw_estimate(number: Int) -> Estimate {
  error = sim.one_of([0.0, 0.25, 3.0, 2000.0])
  Estimate { value: F64(number) + error * sim.one_of([-1.0, 0.0, 1.0]), error }
}

test "arithmetic on estimates holds the true answer" (_run: u32) {
  (left, right) = (Sim.below(41) - 20, 1 + Sim.below(20))
  (first, second) = (draw_estimate(left), draw_estimate(right))
  square = draw_estimate(right * right)
  claim first.plus(second).holds(Ratio { top: left + right, bottom: 1 })
  claim first.minus(second).holds(Ratio { top: left - right, bottom: 1 })
  claim first.times(second).holds(Ratio { top: left * right, bottom: 1 })
  claim first.over(second).holds(Ratio { top: left, bottom: right })
  claim first.abs().holds(Ratio { top: left.abs(), bottom: 1 })
  claim square.sqrt().holds(Ratio { top: right, bottom: 1 })
}

test "a product that underflows is still held" {
  tiny = Estimate { value: 0.5.powi(600), error: 0.0 }
  claim tiny.times(tiny).holds(Ratio { top: 1, bottom: 1 << 1200 })
}
