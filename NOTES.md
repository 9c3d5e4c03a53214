# Notes

## Open questions
- **What should make one sample stable and another not?** With the misalignment in an extra
  column, tilt and offset never change the half-trace. They move the beam, but every sample of one
  cavity would get the same verdict. So a gap's length may be a range too, and that's what splits a
  sweep into stable and unstable samples. Second-order effects of tilt, such as astigmatism, aren't
  modeled.
- **Are ring cavities wanted?** The elements are taken to run from one end mirror to the other, and
  a round trip goes out and back.
- **What is "beam drift"?** It's taken to be how far from the design axis the ray that repeats
  itself on every round trip crosses the reference plane, which is the first mirror's surface.

## Rules that must always hold
1. A sample counts as stable exactly when the half-trace of its round-trip matrix lies strictly
   between -1 and 1.
2. Each sample number stands for one combination of grid steps, and no step is outside its range.
3. Every total that's shown has stable plus unstable equal to the samples finished.
4. The worst drift belongs to a sample that was counted as stable, and no stable sample drifts more.
5. Every sample is counted once, so the report is the same however many tasks share the work.

## Other rules
- Samples and steps are shown counting from 1. The file's first range changes fastest.
- Of samples that tie for the worst drift, the lowest-numbered is reported.
- `--grid 1` takes the middle of each range. A range whose ends are equal is a fixed value, and adds
  no samples.
- A grid with more than 2^63 - 1 combinations is refused, unless `--samples` draws from it.
- Drawn samples are the same in every run, and two of them may have the same steps.
- A mirror between the ends folds the beam at near-normal incidence, and is met twice in a round trip.
- A half-trace is worked out in 64-bit floats. If that comes within 1e-9 of 1 or -1, it's worked out
  again exactly, from the file's decimals, and rounded once. So confocal, concentric and flat-flat
  cavities are unstable, and such samples take about ten times as long.
- A sample that overflows ends the sweep with no report. If several do, any of them may be named.
- Running totals move in batches of up to 1,024 samples. Ctrl-C ends the sweep with no report.
