test "an estimate holds the numbers between its ends, and no others" {
  around_half = Estimate { value: 0.5, error: 0.25 }
  claim every top in -8..=8 {
    around_half.holds(Ratio { top, bottom: 8 }) == (2 <= top <= 6)
  }

  claim Estimate { value: -3.0, error: 0.0 }.holds(Ratio { top: -3, bottom: 1 })
  claim not Estimate { value: 0.1, error: 0.0 }.holds(Ratio { top: 1, bottom: 10 })
  claim Estimate { value: 5e-324, error: 0.0 }.holds(Ratio { top: 1, bottom: 1 << 1074 })
  claim Estimate.unknown().holds(Ratio { top: -1 << 2000, bottom: 1 })
}
