# Notes

## Open questions
- **What should make one sample stable and another not?** With the misalignment in an extra
  column, tilt and offset never change the half-trace. They move the beam, but every sample of one
  cavity would get the same verdict. So a gap's length may be a range too, and that's what splits a
  sweep into stable and unstable samples. Second-order effects of tilt, such as astigmatism, aren't
  modeled.
- **Are ring cavities wanted?** The elements are taken to run from one end mirror to the other, and
  a round trip goes out and back.
- **What is "beam drift"?** It's taken to be how far from the design axis the ray that repeats
  itself on every round trip crosses the reference plane, which is the first mirror's surface.

## Rules that must always hold
1. A sample counts as stable exactly when the half-trace of its round-trip matrix lies strictly
   between -1 and 1.
2. Each sample number stands for one combination of grid steps, and no step is outside its range.
3. Every total that's shown has stable plus unstable equal to the samples finished.
4. The worst drift belongs to a sample that was counted as stable, and no stable sample drifts more.
5. Every sample is counted once, so the report is the same however many tasks share the work.
