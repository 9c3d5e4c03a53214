# Notes

## Open questions
None.

## Rules that must always hold
1. A sample counts as stable exactly when the half-trace of its round-trip matrix lies strictly
   between -1 and 1.
2. Each sample number stands for one combination of grid steps, and no step is outside its range.
3. Every total that's shown has stable plus unstable equal to the samples finished.
4. The reported sample is stable, no stable sample drifts more, and no lower-numbered stable sample
   drifts as much. Drifts are compared exactly, going by the decimals in the cavity's file. A running
   total's worst drift belongs to a sample that was counted as stable too.
5. Every sample is counted once, so the report is the same however many tasks share the work.
6. A sample is clear exactly when it's stable and every aperture's clearance is above 0, going by the
   decimals given. Any other stable sample is clipped, so every total that's shown has clear plus
   clipped equal to stable.
7. Each aperture's least clearance belongs to a stable sample. No stable sample has less there, and no
   lower-numbered one has as little.
8. A file with no aperture or iris gives the same report as it did before there were apertures, as
   quickly.
9. A sample fails exactly when it's unstable or clipped. A report that begins "stopped" counts exactly
   N failed samples, and the sample that it stopped at is one of them. It covers the samples up to and
   including that one, and the rules above hold as if there were no others.
10. Without `--stop-after`, every report is as it was before there was that option, and comes as
    quickly. With it, the report is the same if fewer than N samples fail.
11. A sweep with `--stop-after` takes at most about three times as long as the samples in its report
    would take alone without it, plus a second. That's so in any order of the file's lines, and
    whatever comes after the stop, except as README.md says.

## Other rules
- A gap's length may be a range, and the model is first-order. So tilt and offset never change the
  half-trace, and effects such as astigmatism aren't modeled.
- A cavity runs from one end mirror to the other, and a round trip goes out and back. Rings aren't
  wanted.
- Drift is the distance from the design axis, at the first mirror, of the ray that repeats itself on
  every round trip.
- Samples and steps are shown counting from 1. The file's first range changes fastest.
- A sample that truly drifts more wins, even if the six printed decimals are the same.
- Drifts and settings are printed from their exact values. A half is rounded away from zero, and a
  number that rounds to zero has no sign.
- A sample that ties for the worst drift, or comes too close for floats to tell, is worked out
  exactly. So a sweep in which most samples tie takes 15 to 20 times as long as one in which few do,
  and longer still with hundreds of elements. If one in 50 ties, it takes a third longer. Ties below
  the worst drift cost next to nothing, as do those in a cavity with no tilt or offset.
- Floats can tell few samples apart if the focus is extremely tight, as with a 1 mm lens between 1 m
  gaps, and such a sweep takes about 20 times as long. With a 5 mm lens, it's as fast as usual.
- Each batch of samples works out at least one drift exactly. That's noticed only with thousands of
  elements: with 20,000, it takes 0.3 s. Even a short sweep is split into batches for its tasks, so
  such a cavity is slower with more tasks than cores.
- `--grid 1` takes the middle of each range. A range whose ends are exactly equal is a fixed value,
  and adds no samples.
- A grid with more than 2^63 - 1 combinations is refused, unless `--samples` draws from it.
- Drawn samples are the same in every run, and two of them may have the same steps.
- A mirror between the ends folds the beam at near-normal incidence, and is met twice in a round trip.
- A half-trace is worked out in 64-bit floats. If their rounding could put it on the other side of 1
  or -1, it's worked out again exactly, from the file's decimals, and isn't rounded. So confocal,
  concentric and flat-flat cavities are unstable, and such samples take about ten times as long.
- A sample whose rays grow about a millionfold on the way out gets a second look in floats, and takes
  twice as long.
- A number that's too large or too small for a float, such as 1e400 or 1e-400, is refused. -0 is 0.
- A sample whose floats overflow is counted like any other, and its drift may have any size.
- One thread is kept for the running totals, so `--tasks 256` has 255 at work on the samples.
- Running totals move in batches of up to 1,024 samples, and their worst drift may be short of the
  largest so far by the floats' rounding. Ctrl-C ends the sweep with no report.
- An iris is an aperture, so a file with only an iris may have `--wavelength`, and gets a yield.
- A range on an iris's tilt changes nothing, but multiplies the samples, as one on a gap's tilt does.
- Only the beam's radius is rounded before it's used. A clearance comes from the exact walk-off, so one
  that's printed as 0.000000 may or may not clip.
- A diameter or a wavelength that's too large or too small for a float is refused too.
- The messages for an unknown word name `iris` and `aperture`, in any file.
- `--stop-after` takes a whole number of any size. One that's more than the samples is never reached.
- With `--stop-after`, running totals are still out of all the samples, but never count one that's
  past the stop. They keep moving, though not evenly, and needn't be those of the very first samples.

### What apertures cost
These times are for four cores. An unstable sample costs no more than it does without apertures.
- With a few apertures, a sweep takes about 2.5 times as long as with none, and 3.5 times with
  `--wavelength`. The first example in README.md, with an aperture on its lens and both mirrors, does
  its 9.8 million samples in 0.7 s, or 0.9 s with `--wavelength`, against 0.3 s.
- A sample that ties for an aperture's least clearance, or whose clearance is too close to that or to 0
  for floats to tell, is worked out exactly. With `--wavelength`, too close is within a few millionths
  of a mm. In a short cavity, a million such samples take 1 to 3 s for each aperture. Ties cost
  nothing if there's no tilt, offset or wavelength.
- Nearly all samples are too close if the focus is extremely tight. With a 1 mm lens between 1 m gaps
  and three apertures, a million take 3 s, or 8 s with `--wavelength`. A 5 mm lens is as fast as usual.
- Exact work is done for each aperture separately, so it adds up in a long cavity that has many. With
  100 lenses that each have one, a million drawn samples take 3 s, or 7 s with `--wavelength`, against
  0.6 s. With 1,000, even 100 samples take 5 s, or 20 s.

### What `--stop-after` costs
These times are for four cores too.
- A sweep with few ties takes a tenth to a quarter longer than its samples alone. README.md's example
  takes under 0.1 s.
- If ties for the worst so far, or a cavity's length, make sweeping less than half as fast as just
  counting the failures, most of the time goes to counting until the end is known. The running totals
  then creep, a few times a second, and catch up afterward. Such a sweep takes up to about 2.5 times as
  long as its samples alone, even if the limit is never reached.
- Until the end is known, at most one task for each core is at work, whatever `--tasks` says.
