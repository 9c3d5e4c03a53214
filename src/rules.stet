// What the rules in NOTES.md mean, in exact arithmetic. None of this is run. The code's claims are
// stated in these terms, so don't share any of it with the code.
import ./cavity { Amount, Cavity }
import ./fraction { Ratio }
import ./grid { Setting }

// Steps divide a range evenly, and a single step is in the middle.
pub spec fn amount_at(amount: Amount, cavity: Cavity, setting: Setting) -> Ratio {
  match amount {
    :fixed(number) => number.exact.ratio()
    :swept(at) => {
      range = cavity.ranges.get(at) else return Ratio { top: 0, bottom: 1 }
      step = setting.steps.get(at) else 0
      share = if setting.size == 1 {
        Ratio { top: 1, bottom: 2 }
      } else {
        Ratio { top: step, bottom: setting.size - 1 }
      }

      partway(range.low.exact.ratio(), range.high.exact.ratio(), share)
    }
  }
}

// low + (high - low) * share
pub spec fn partway(low: Ratio, high: Ratio, share: Ratio) -> Ratio {
  (start, end) = (low.top * high.bottom, high.top * low.bottom)
  Ratio {
    top: start * share.bottom + (end - start) * share.top,
    bottom: low.bottom * high.bottom * share.bottom,
  }
}
