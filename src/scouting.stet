// Before a sweep, tries a few of its samples to find a bar for each gauge: a distance that the
// worst is sure to reach. Neighboring samples often tie, and a bar saves settling the ties among
// those that can't be the worst.
import random
import ./ranking { is_reached, least_is_reached }
import ./study { Study }

// About one sample in this many drifts more than all that were scouted.
const max_scouted = 1024

// The bars in the search for the worst of the first `extent` samples.
pub data Bars { extent: Int, drift: F64, reaches: List<F64> }

// Returns bars that rule out no sample.
pub fn Bars.new(study: Study, extent: Int) -> Bars {
  lowest = -F64.infinity()
  Bars { extent, drift: lowest, reaches: List.filled(study.cavity.apertures.size, lowest) }
}

pub spec fn Bars.are_reached(self, study: Study) -> Bool {
  is_reached(study, @extent, :drift, @drift)
    and every aperture, bar in @reaches { is_reached(study, @extent, :reach(aperture), bar) }
}

// A proof knows only the type of what comes from another thread, so bars come with their study.
pub type Scouted { pub readonly study: Frozen<Study>, pub readonly bars: Bars }
  claim if @study.value.all_bounds_hold() { @bars.are_reached(@study.value) }

pub fn Scouted.of(study: Frozen<Study>, extent: Int) -> Scouted {
  Scouted { study, bars: scout(study.value, extent) }
}

// The samples are drawn, since even spacing could meet the same step every time.
fn scout(study: Study, extent: Int) -> Bars {
  require 0 <= extent <= study.grid.samples

  claim result.extent == extent
  claim if study.all_bounds_hold() { result.are_reached(study) }

  var rng = random.new(0)
  var bars = Bars(study, extent)
  for _ in 0..min(extent.isqrt(), max_scouted) {
    number = rng.below(extent)
    :stable(estimate) = study.measure(number) else continue
    proof if study.all_bounds_hold() { least_is_reached(study, extent, :drift, number, estimate) }
    if estimate.least() > bars.drift { bars.drift = estimate.least() }
    for aperture, reach in study.estimate_reaches(number) {
      proof if study.all_bounds_hold() {
        least_is_reached(study, extent, :reach(aperture), number, reach)
      }

      if reach.least() > bars.reaches[aperture] { bars.reaches[aperture] = reach.least() }
    }
  }

  bars
}
