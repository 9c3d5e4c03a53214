// Tries a batch's stable samples against the cavity's apertures.
import ./contest { Candidate, Worst, worse, worst_among }
import ./study { Fit, Study }

// A stable sample, and how it fits each aperture.
pub data Fitted { number: Int, fits: List<Fit> }

pub fn fit_all(study: Study, stable: [Candidate]) -> List<Fitted> {
  stable.map(sample => Fitted { number: sample.number, fits: study.fits(sample.number) })
}

pub fn Fitted.is_clipped(self) -> Bool { @fits.any(fit => fit.is_clipped) }

// One aperture's totals. `tightest` is the sample with the least clearance there.
pub data ApertureTally { clips: Int = 0, tightest: Worst? = none }

// Samples that surely reach less far than `bar` are left out. Running totals don't show the
// tightest, so a batch can go without one, and then needs no exact arithmetic.
pub fn ApertureTally.of(study: Study, aperture: Size, fitted: [Fitted], bar: F64) -> ApertureTally {
  var rivals = List<Candidate>()
  for sample in fitted {
    estimate = sample.fits[aperture].reach
    if not (estimate.most() < bar) { rivals.push(Candidate { number: sample.number, estimate }) }
  }

  ApertureTally {
    clips: fitted.count(sample => sample.fits[aperture].is_clipped),
    tightest: worst_among(study, :reach(aperture), rivals, bar),
  }
}

pub fn ApertureTally.plus(self, other: ApertureTally) -> ApertureTally {
  ApertureTally { clips: @clips + other.clips, tightest: worse(copy @tightest, other.tightest) }
}
