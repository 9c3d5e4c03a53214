// What the rules in NOTES.md mean, in exact arithmetic. None of this is run. The code's claims are
// stated in these terms, so don't share any of it with the code.
import ./cavity { Amount, Cavity, Optic }
import ./fraction { Ratio }
import ./grid { Setting }

pub spec fn is_stable(cavity: Cavity, setting: Setting) -> Bool {
  Ratio { top, bottom } = half_trace(cavity, setting)
  -bottom < top < bottom
}

// Its bottom isn't negative.
pub spec fn half_trace(cavity: Cavity, setting: Setting) -> Ratio {
  opaque

  trip = round_trip(cavity, setting, start: 0)
  sign = if trip.scale < 0 { -1 } else { 1 }
  Ratio { top: sign * (trip.a + trip.d), bottom: sign * 2 * trip.scale }
}

// A ray matrix without its extra column. Each entry stands for itself divided by `scale`.
pub spec data Transfer { a: Int, b: Int, c: Int, d: Int, scale: Int }

pub spec fn round_trip(cavity: Cavity, setting: Setting, start: Int) -> Transfer {
  product(path(cavity, start), cavity, setting)
}

// A ray leaves one element, goes out to the last, comes back to the first, and goes out again as
// far as where it started.
pub spec fn path(cavity: Cavity, start: Int) -> [Optic] {
  optics = cavity.elements.map(element => element.optic)
  if not (0 <= start < optics.size) { return [] }
  optics[start + 1..] + optics[..optics.size - 1].reversed() + optics[1..start + 1]
}

pub spec fn product(optics: [Optic], cavity: Cavity, setting: Setting) -> Transfer {
  last = optics.last() else return Transfer { a: 1, b: 0, c: 0, d: 1, scale: 1 }
  times(transfer(last, cavity, setting), product(optics[..optics.size - 1], cavity, setting))
}

pub spec fn times(left: Transfer, right: Transfer) -> Transfer {
  Transfer {
    a: left.a * right.a + left.b * right.c,
    b: left.a * right.b + left.b * right.d,
    c: left.c * right.a + left.d * right.c,
    d: left.c * right.b + left.d * right.d,
    scale: left.scale * right.scale,
  }
}

// A gap's B is its length, a lens's C is -1 / f, and a mirror's is -2 / R.
pub spec fn transfer(optic: Optic, cavity: Cavity, setting: Setting) -> Transfer {
  match optic {
    :gap(length) => {
      Ratio { top, bottom } = amount_at(length, cavity, setting)
      Transfer { a: bottom, b: top, c: 0, d: bottom, scale: bottom }
    }
    :lens(focal_length) => {
      Ratio { top, bottom } = focal_length.exact.ratio()
      Transfer { a: top, b: 0, c: -bottom, d: top, scale: top }
    }
    :mirror(some(radius)) => {
      Ratio { top, bottom } = radius.exact.ratio()
      Transfer { a: top, b: 0, c: -2 * bottom, d: top, scale: top }
    }
    :mirror(none) | :iris => Transfer { a: 1, b: 0, c: 0, d: 1, scale: 1 }
  }
}

// Steps divide a range evenly, and a single step is in the middle.
pub spec fn amount_at(amount: Amount, cavity: Cavity, setting: Setting) -> Ratio {
  match amount {
    :fixed(number) => number.exact.ratio()
    :swept(at) => {
      range = cavity.ranges.get(at) else return Ratio { top: 0, bottom: 1 }
      step = setting.steps.get(at) else 0
      share = if setting.size == 1 {
        Ratio { top: 1, bottom: 2 }
      } else {
        Ratio { top: step, bottom: setting.size - 1 }
      }

      partway(range.low.exact.ratio(), range.high.exact.ratio(), share)
    }
  }
}

// low + (high - low) * share
pub spec fn partway(low: Ratio, high: Ratio, share: Ratio) -> Ratio {
  (start, end) = (low.top * high.bottom, high.top * low.bottom)
  Ratio {
    top: start * share.bottom + (end - start) * share.top,
    bottom: low.bottom * high.bottom * share.bottom,
  }
}

pub spec fn half(ratio: Ratio) -> Ratio { Ratio { top: ratio.top, bottom: 2 * ratio.bottom } }

// walk-off + 1.5 w
pub spec fn reach(walk_off: Ratio, radius: Ratio) -> Ratio {
  Ratio {
    top: 2 * walk_off.top * radius.bottom + 3 * radius.top * walk_off.bottom,
    bottom: 2 * walk_off.bottom * radius.bottom,
  }
}

// D / 2 - reach
pub spec fn clearance(diameter: Ratio, beam_reach: Ratio) -> Ratio {
  Ratio {
    top: diameter.top * beam_reach.bottom - 2 * beam_reach.top * diameter.bottom,
    bottom: 2 * diameter.bottom * beam_reach.bottom,
  }
}
