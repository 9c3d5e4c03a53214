// Decides whether one sample is stable, how far its beam drifts, and which apertures clip it.
//
// Claims speak of two kinds of verdict. A true one, such as `is_stable` or `is_clear`, is what
// exact arithmetic says, and is what a user cares about. A measured one, such as
// `is_measured_stable`, is what this code answers. The two are proved to agree only if the bounds
// on rounding hold, and those are only tested. So what mustn't depend on the bounds is claimed of
// measured verdicts: that each sample is counted once, and that counting ahead and sweeping find
// the same failures, which is why a stopped sweep has exactly N.
import ./cavity { Cavity }
import ./estimate { Estimate, is_below_is_right, is_proper_is_right }
import ./exact
import ./fraction { Fraction, Numeral, Ratio }
import ./grid { Grid, Setting }
import ./rules
import ./spot { Spot }

// A cavity, the grid over its ranges, and the beam's wavelength in nm.
pub data Study { cavity: Cavity, grid: Grid, wavelength: Numeral? = none }
  where grid.ranges == cavity.ranges.size

pub type Outcome = stable(drift: Estimate) | unstable

// A distance by which samples are ranked: the drift, or how far the beam reaches from the center of
// one of the cavity's `apertures`.
pub type Gauge = drift | reach(aperture: Size)

// How a stable sample's beam fits one aperture.
pub data Fit { reach: Estimate, is_clipped: Bool }

pub fn Study.is_same(self, other: Study) -> Bool {
  claim if result { identical(self, other) }

  self == other
}

pub fn Study.setting(self, number: Int) -> Setting { @grid.setting(number) }

// Claims use this, since it can't panic. To a proof, it's also none if the call doesn't return.
fn Study.find_setting(self, number: Int) -> Setting? {
  if 0 <= number < @grid.samples { @grid.setting(number) } else { none }
}

pub spec fn Study.is_stable(self, number: Int) -> Bool {
  0 <= number < @grid.samples
    and @find_setting(number) is some(setting)
    and rules.is_stable(@cavity, setting)
}

// It means nothing if the sample is unstable.
pub spec fn Study.distance(self, gauge: Gauge, number: Int) -> Ratio {
  opaque

  claim result.bottom > 0

  if 0 <= number < @grid.samples and @find_distance(gauge, number) is some(distance) {
    distance.ratio()
  } else {
    Ratio { top: 0, bottom: 1 }
  }
}

fn Study.find_distance(self, gauge: Gauge, number: Int) -> Fraction? {
  setting = try @find_setting(number)
  match gauge {
    :drift => exact.drift(@cavity, setting)
    :reach(aperture) => Spot.find(@cavity, setting, aperture, @wavelength)?.reach()
  }
}

// It means nothing if the sample is unstable.
pub spec fn Study.clearance(self, aperture: Size, number: Int) -> Ratio {
  opening = @cavity.apertures.get(aperture) else return Ratio { top: 1, bottom: 1 }
  rules.clearance(opening.diameter.exact.ratio(), @distance(:reach(aperture), number))
}

pub spec fn Study.clips(self, aperture: Size, number: Int) -> Bool {
  opaque

  @is_stable(number) and @clearance(aperture, number).top <= 0
}

pub spec fn Study.is_clear(self, number: Int) -> Bool {
  opaque

  @is_stable(number)
    and every aperture in 0..@cavity.apertures.size { @clearance(aperture, number).top > 0 }
}

// The samples that one of the totals counts.
pub spec type Group = stable | clear | clipped_by(aperture: Size)

pub spec fn Study.is_in(self, group: Group, number: Int) -> Bool {
  match group {
    :stable => @is_stable(number)
    :clear => @is_clear(number)
    :clipped_by(aperture) => @clips(aperture, number)
  }
}

pub spec fn Study.count(self, group: Group, start: Int, end: Int) -> Int {
  range_list(start, end).count(number => @is_in(group, number))
}

pub spec fn Study.has(self, gauge: Gauge) -> Bool {
  gauge is not :reach(aperture) or aperture < @cavity.apertures.size
}

// This is all that the proofs suppose about rounding, and it's only tested. The sample's true
// half-trace, drift, reaches and rims are within their estimates, and a verdict from its slopes is
// right.
pub spec fn Study.bounds_hold(self, number: Int) -> Bool {
  opaque

  setting = @setting(number)
  trip = @cavity.round_trip(setting)
  trip.half_trace().holds(rules.half_trace(@cavity, setting))
    and (if @cavity.slopes(setting).is_stable() is some(answer) { answer == @is_stable(number) })
    and (every aperture in @cavity.apertures {
      aperture.estimate_rim().holds(rules.half(aperture.diameter.exact.ratio()))
    })
    and (if @is_stable(number) { trip.drift().holds(@distance(:drift, number)) })
    and (if @is_stable(number) {
      every aperture, reach in @estimate_reaches(number) {
        reach.holds(@distance(:reach(aperture), number))
      }
    })
}

pub spec fn Study.all_bounds_hold(self) -> Bool {
  every number in 0..@grid.samples { @bounds_hold(number) }
}

pub fn Study.measure(self, number: Int) -> Outcome {
  claim if @bounds_hold(number) and result is :stable(drift) {
    @is_stable(number) and drift.holds(@distance(:drift, number))
  }

  claim if @bounds_hold(number) and result is :unstable { not @is_stable(number) }

  // A drift that wasn't a number would never be found to be the worst, or would hide the worst.
  claim if result is :stable(drift) { drift.value.is_finite() }

  setting = @setting(number)
  trip = @cavity.round_trip(setting)
  half_trace = trip.half_trace()
  proof if @bounds_hold(number) {
    is_proper_is_right(half_trace, rules.half_trace(@cavity, setting))
  }

  is_stable = half_trace.is_proper() else look_closer(@cavity, setting)
  if is_stable { :stable(trip.drift()) } else { :unstable }
}

// Returns true if the sample is unstable or clipped.
pub fn Study.is_failure(self, number: Int) -> Bool {
  claim result == @is_measured_to_fail(number)
  claim if @bounds_hold(number) { result == not @is_clear(number) }

  @measure(number) is :unstable or @fits(number).any(fit => fit.is_clipped)
}

// These are the measured verdicts.
pub spec fn Study.is_measured_to_fail(self, number: Int) -> Bool {
  not @is_measured_stable(number) or @is_measured_to_clip(number)
}

pub spec fn Study.is_measured_stable(self, number: Int) -> Bool {
  @measured_drift(number) is not none
}

// It's none unless the sample is measured to be stable.
pub spec fn Study.measured_drift(self, number: Int) -> Estimate? {
  if 0 <= number < @grid.samples and @find_outcome(number) is some(:stable(drift)) {
    drift
  } else {
    none
  }
}

pub spec fn Study.is_measured_to_clip(self, number: Int) -> Bool {
  0 <= number < @grid.samples
    and @find_fits(number) is some(fits)
    and fits.any(fit => fit.is_clipped)
}

// Like `find_setting`, these two are for claims.
fn Study.find_outcome(self, number: Int) -> Outcome? { @measure(number) }

fn Study.find_fits(self, number: Int) -> List<Fit>? { @fits(number) }

// Counts the samples that are measured to fail.
pub spec fn Study.failures(self, start: Int, end: Int) -> Int {
  range_list(start, end).count(number => @is_measured_to_fail(number))
}

// The sample has to be stable.
pub fn Study.exact_distance(self, gauge: Gauge, number: Int) -> Fraction {
  claim result.ratio() == @distance(gauge, number)

  @find_distance(gauge, number) else panic("a stable cavity has one beam")
}

// Returns a fit for each aperture. The sample has to be stable.
pub fn Study.fits(self, number: Int) -> List<Fit> {
  require 0 <= number < @grid.samples

  claim result.size == @cavity.apertures.size
  claim if @bounds_hold(number) and @is_stable(number) { @are_true_fits(result, number) }

  reaches = @estimate_reaches(number)
  List.filled_by(reaches.size, aperture => @fit(aperture, number, reaches[aperture]))
}

pub spec fn Study.are_true_fits(self, fits: [Fit], number: Int) -> Bool {
  fits.size == @cavity.apertures.size and every aperture, fit in fits {
    fit.reach.holds(@distance(:reach(aperture), number))
      and fit.is_clipped == @clips(aperture, number)
  }
}

fn Study.fit(self, aperture: Size, number: Int, reach: Estimate) -> Fit {
  require aperture < @cavity.apertures.size

  spec rim = rules.half(@cavity.apertures[aperture].diameter.exact.ratio())
  spec estimates_hold = reach.holds(@distance(:reach(aperture), number))
    and @cavity.apertures[aperture].estimate_rim().holds(rim)

  claim identical(result.reach, reach)
  claim if estimates_hold and @is_stable(number) { result.is_clipped == @clips(aperture, number) }

  opening = @cavity.apertures[aperture]
  proof if estimates_hold {
    is_below_is_right(reach, @distance(:reach(aperture), number), opening.estimate_rim(), rim)
  }

  is_inside = reach.is_below(opening.estimate_rim())
    else opening.rim().is_above(@exact_distance(:reach(aperture), number))

  Fit { reach, is_clipped: not is_inside }
}

// The sample has to be stable.
pub fn Study.estimate_reaches(self, number: Int) -> List<Estimate> {
  claim result.size == @cavity.apertures.size

  if @cavity.apertures.is_empty() { return [] }
  spot.estimate_reaches(@cavity, @setting(number), @wavelength)
}

// The sample has to be stable.
pub fn Study.exact_spot(self, aperture: Size, number: Int) -> Spot {
  claim result.reach().ratio() == @distance(:reach(aperture), number)

  Spot.find(@cavity, @setting(number), aperture, @wavelength)
    else panic("a stable cavity has one beam")
}

// Returns whether the cavity is stable. Round numbers often put one right on the edge, where only
// exact arithmetic can tell.
fn look_closer(cavity: Cavity, setting: Setting) -> Bool {
  spec truth = rules.is_stable(cavity, setting)
  claim if cavity.slopes(setting).is_stable() != some(not truth) { result == truth }

  cavity.slopes(setting).is_stable() else exact.half_trace(cavity, setting).is_proper()
}
