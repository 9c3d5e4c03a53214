// Tries a batch's stable samples against the cavity's apertures.
import ./contest { Candidate }
import ./study { Fit, Study }

// A stable sample, and how it fits each aperture.
pub data Fitted { number: Int, fits: List<Fit> }

pub fn fit_all(study: Study, stable: [Candidate]) -> List<Fitted> {
  stable.map(sample => Fitted { number: sample.number, fits: study.fits(sample.number) })
}

pub fn Fitted.is_clipped(self) -> Bool { @fits.any(fit => fit.is_clipped) }
