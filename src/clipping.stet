// Tries a batch's stable samples against the cavity's apertures.
import ./contest { Candidate, Worst, worse, worst_among }
import ./ranking { is_reached, is_worst }
import ./scouting { Bars }
import ./study { Fit, Study }

// `clipped` counts the samples that any aperture clips.
pub data Clipping { clipped: Int, apertures: List<ApertureTally> }

// One aperture's totals. `tightest` is the sample with the least clearance there.
pub data ApertureTally { clips: Int = 0, tightest: Worst? = none }

// A stable sample, and how it fits each aperture.
data Fitted { number: Int, fits: List<Fit> }

pub fn Clipping.of(study: Study, stable: [Candidate], bars: Bars) -> Clipping {
  require bars.reaches.size == study.cavity.apertures.size

  spec numbers = stable.map(sample => sample.number)
  spec is_sound = study.all_bounds_hold()
    and every sample in stable { study.is_stable(sample.number) }

  claim 0 <= result.clipped <= stable.size and result.apertures.size == study.cavity.apertures.size
  claim result.clipped == numbers.count(number => study.is_measured_to_clip(number))
  claim if is_sound {
    stable.size - result.clipped == numbers.count(number => study.is_clear(number))
  }

  claim if is_sound
      and bars.are_reached(study)
      and every sample in stable { sample.number < bars.extent } {
    every aperture, found in result.apertures { found.is_of(study, bars.extent, aperture, numbers) }
  }

  if study.cavity.apertures.is_empty() { return Clipping { clipped: 0, apertures: [] } }

  fitted = stable.map(sample => Fitted { number: sample.number, fits: study.fits(sample.number) })
  proof if is_sound { clear_unless_clipped(study, fitted) }
  Clipping {
    clipped: fitted.count(sample => sample.is_clipped()),
    apertures: List.filled_by(study.cavity.apertures.size, aperture => {
      ApertureTally.of(study, aperture, fitted, bars)
    }),
  }
}

fn Fitted.is_clipped(self) -> Bool { @fits.any(fit => fit.is_clipped) }

spec fn are_true(study: Study, fitted: [Fitted]) -> Bool {
  every sample in fitted {
    study.is_stable(sample.number) and study.are_true_fits(sample.fits, sample.number)
  }
}

proof fn clear_unless_clipped(study: Study, fitted: [Fitted]) {
  require are_true(study, fitted)

  claim every sample in fitted { sample.is_clipped() != study.is_clear(sample.number) }
  claim fitted.size - fitted.count(sample => sample.is_clipped())
    == fitted.map(sample => sample.number).count(number => study.is_clear(number))
}

// Samples that surely reach less far than the bar are left out. Running totals don't show the
// tightest, so a batch can go without one, and then needs no exact arithmetic.
fn ApertureTally.of(study: Study, aperture: Size, fitted: [Fitted], bars: Bars) -> ApertureTally {
  require aperture < study.cavity.apertures.size == bars.reaches.size

  spec is_sound = are_true(study, fitted)
    and is_reached(study, bars.extent, :reach(aperture), bars.reaches[aperture])
    and every sample in fitted { sample.number < bars.extent }

  claim if is_sound {
    result.is_of(study, bars.extent, aperture, fitted.map(sample => sample.number))
  }

  bar = bars.reaches[aperture]
  var rivals = List<Candidate>()
  for at, sample in fitted {
    invariant if is_sound {
      every rival in rivals {
        study.is_stable(rival.number)
          and rival.number < bars.extent
          and rival.estimate.holds(study.distance(:reach(aperture), rival.number))
      }
    }

    invariant if is_sound {
      every other in fitted[..at] {
        if is_worst(study, bars.extent, :reach(aperture), other.number) {
          any rival in rivals { rival.number == other.number }
        }
      }
    }

    estimate = sample.fits[aperture].reach
    proof if is_sound {
      ranking.worst_clears_bar(study, bars.extent, :reach(aperture), sample.number, estimate, bar)
    }

    if not (estimate.most() < bar) { rivals.push(Candidate { number: sample.number, estimate }) }
  }

  ApertureTally {
    clips: fitted.count(sample => sample.fits[aperture].is_clipped),
    tightest: worst_among(study, :reach(aperture), rivals, bar),
  }
}

// These are the true totals of the samples, and if the sweep's tightest is among them, it's named.
pub spec fn ApertureTally.is_of(
  self,
  study: Study,
  extent: Int,
  aperture: Size,
  numbers: [Int],
) -> Bool {
  @clips == numbers.count(number => study.clips(aperture, number))
    and (if @tightest is some(found) {
      study.is_stable(found.number)
        and found.number < extent
        and found.is_exact(study, :reach(aperture))
    })
    and every number in numbers {
      if is_worst(study, extent, :reach(aperture), number) {
        @tightest is some(found) and found.number == number
      }
    }
}

pub fn ApertureTally.plus(self, other: ApertureTally) -> ApertureTally {
  ApertureTally { clips: @clips + other.clips, tightest: worse(copy @tightest, other.tightest) }
}
