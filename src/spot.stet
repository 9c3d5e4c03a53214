// Where the beam meets an aperture. It reaches as far from the center as its walk-off plus 1.5
// times its radius, and the clearance is what that leaves of half the diameter. A diameter is the
// same in every sample, so the sample with the least clearance is the one whose beam reaches
// farthest.
import math { pi }
import ./cavity { Aperture, Cavity }
import ./estimate { Estimate }
import ./exact
import ./fraction { Fraction, Numeral }
import ./grid { Setting }
import ./rounding { Entries }
import ./rules

pub data Spot { walk_off: Fraction, radius: Fraction }

// `aperture` is a position in the cavity's `apertures`, and `wavelength` is in nm. A stable cavity
// always has a spot.
pub fn Spot.find(cavity: Cavity, setting: Setting, aperture: Size, wavelength: Numeral?) -> Spot? {
  element = cavity.apertures[aperture].element
  radius = match wavelength {
    some(nanometers) => try exact.radius(cavity, setting, element, nanometers.exact)
    none => Fraction.zero()
  }

  Spot { walk_off: try exact.walk_off(cavity, setting, element), radius }
}

pub fn Spot.reach(self) -> Fraction {
  claim result.ratio() == rules.reach(@walk_off.ratio(), @radius.ratio())

  @walk_off.plus(@radius.halves(3))
}

pub fn Spot.clearance(self, aperture: Aperture) -> Fraction {
  claim result.ratio() == rules.clearance(aperture.diameter.exact.ratio(), @reach().ratio())

  // Whatever its radius, a beam whose center is on the rim or beyond it never passes.
  claim if result.ratio().top > 0 and @radius.ratio().top >= 0 {
    2 * @walk_off.ratio().top * aperture.diameter.exact.ratio().bottom
      < aperture.diameter.exact.ratio().top * @walk_off.ratio().bottom
  }

  aperture.rim().minus(@reach())
}

// Returns a stable cavity's reach at each aperture, as the floats have it.
pub fn estimate_reaches(cavity: Cavity, setting: Setting, wavelength: Numeral?) -> List<Estimate> {
  claim result.size == cavity.apertures.size

  ways = cavity.ways_out(setting)
  whole = ways[ways.size - 1]

  // The beam starts parallel to the axis, at -F / C, and so ends parallel to it too.
  shift = whole.f.over(whole.c)
  waist = wavelength.map(nanometers => Waist(whole, nanometers))
  cavity.apertures.map(aperture => {
    way = ways[aperture.element]
    center = cavity.estimate(cavity.elements[aperture.element].offset, setting)

    // With no error, the ties in a cavity that has no tilt or offset need no exact arithmetic.
    walk_off = if cavity.is_aligned() {
      Estimate { value: 0.0, error: 0.0 }
    } else {
      way.e.minus(way.a.times(shift)).minus(center).abs()
    }

    reach = match waist {
      some(start) => walk_off.plus(start.radius_after(way).times(Estimate.near(1.5)))
      none => walk_off
    }

    reach.or_unknown()
  })
}

// The beam's wavefront is flat at the reference plane, so it has a waist there. These are the
// squares of its radius, and of the angle at which it spreads.
data Waist { width: Estimate, spread: Estimate }

// Takes the whole way out. The square of the Rayleigh range is -BD / AC.
fn Waist.new(whole: Entries, nanometers: Numeral) -> Waist {
  range = whole.b.over(whole.a).times(whole.d.over(whole.c)).abs().sqrt()
  by_pi = Estimate.near(nanometers.float / (1e6 * pi))
  Waist { width: by_pi.times(range), spread: by_pi.over(range) }
}

// The error allows for the true radius being rounded to six decimals.
fn Waist.radius_after(self, way: Entries) -> Estimate {
  square = way.a.times(way.a).times(@width).plus(way.b.times(way.b).times(@spread))
  square.sqrt().plus(Estimate.near(0.0, error: 0.5e-6))
}
