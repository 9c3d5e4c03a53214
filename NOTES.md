# Notes

## Open questions
None.

## Rules that must always hold
1. A sample counts as stable exactly when the half-trace of its round-trip matrix lies strictly
   between -1 and 1. So confocal, concentric and flat-flat cavities are unstable.
2. Each sample number stands for one combination of grid steps, and no step is outside its range.
3. Every total that's shown has stable plus unstable equal to the samples finished, and clear plus
   clipped equal to stable.
4. The sample that's named for the worst drift, or for an aperture's least clearance, is stable. No
   stable sample does worse there, and no lower-numbered stable one does as badly. Samples are compared
   exactly, going by the decimals given, even if the six that are printed are the same. A running
   total's worst drift belongs to a sample that was counted as stable too.
5. Every sample is counted once, so the report is the same however many tasks share the work.
6. A sample is clear exactly when it's stable and every aperture's clearance is above 0, going by the
   decimals given. Any other stable sample is clipped.
7. A sample fails exactly when it's unstable or clipped. With `--stop-after N`, a report that begins
   "stopped" counts exactly N failed samples, and the sample that it stopped at is one of them. It
   covers the samples up to and including that one, and the rules above hold as if there were no
   others. If fewer than N fail, the report is the same as without the option.
8. A sweep with `--stop-after` takes at most about three times as long as the samples in its report
   would take alone without it, plus a second. That's so in any order of the file's lines, and
   whatever comes after the stop, except as README.md says.

## Other rules

### The cavity
- A cavity always has two end mirrors. Rings aren't wanted.
- A mirror between the ends folds the beam at near-normal incidence, and is met twice in a round trip.

### Numbers and ranges
- A number that's too large or too small for a float, such as 1e400 or 1e-400, is refused, in the file
  or as the wavelength. -0 is 0.
- A sample whose floats overflow is counted like any other, and its drift may have any size.
- `--grid 1` takes the middle of each range. A range whose ends are exactly equal is a fixed value,
  and adds no samples.
- A range that changes nothing, such as one on the tilt of an iris or a gap, still multiplies the
  samples.
- A grid with more than 2^63 - 1 combinations is refused, unless `--samples` draws from it.
- `--stop-after` takes a whole number of any size. One that's more than the samples is never reached.

### What's printed
- Drifts and settings are printed from their exact values. A half is rounded away from zero, and a
  number that rounds to zero has no sign.
- Only the beam's radius is rounded before it's used. A clearance comes from the exact walk-off, so one
  that's printed as 0.000000 may or may not clip.
- Running totals move in batches of up to 1,024 samples, and their worst drift may be short of the
  largest so far by the floats' rounding. With `--stop-after`, they're still out of all the samples,
  move unevenly, and needn't be those of the very first samples.
- Ctrl-C ends the sweep with no report.
- The messages for an unknown word name `iris` and `aperture`, in any file.

### Tasks
- One thread is kept for the running totals, so `--tasks 256` has 255 at work on the samples.
- Until `--stop-after`'s end is known, at most one task for each core is at work, whatever `--tasks`
  says.

### What takes longer
These times are for four cores.
- **Apertures.** With a few, a sweep takes about 2.5 times as long as with none, and 3.5 times with
  `--wavelength`. The first example in README.md, with an aperture on its lens and both mirrors, does
  its 9.8 million samples in 0.7 s, or 0.9 s with `--wavelength`, against 0.3 s. An unstable sample
  costs no more than it does without them.
- **Ties and close calls.** Samples are judged in 64-bit floats, and whatever those can't tell is
  worked out exactly. Ties below the worst cost next to nothing. So do those in a cavity with no tilt
  or offset, unless they're for a clearance with `--wavelength`. With that option, clearances are too
  close to tell within a few millionths of a mm.

  | What's worked out exactly | What it costs |
  |-|-|
  | A half-trace that's at or too close to 1 or -1 | about ten times as long for that sample |
  | A drift that ties for the worst, or is too close to it | a third longer if one sample in 50 does, 15 to 20 times as long if most do, and more with hundreds of elements |
  | A clearance that ties for the least, or is too close to that or to 0 | in a short cavity, 1 to 3 s for a million such samples, for each aperture |
  | Nearly every sample, if the focus is extremely tight, as with a 1 mm lens between 1 m gaps | about 20 times as long. With three apertures, a million take 3 s, or 8 s with `--wavelength`. A 5 mm lens is as fast as usual |

- **Long cavities.** Each batch works out at least one drift exactly, which takes 0.3 s with 20,000
  elements. Even a short sweep is split into batches, so such a cavity is slower with more tasks than
  cores. Exact work is also done for each aperture separately. With 100 lenses that each have one, a
  million drawn samples take 3 s, or 7 s with `--wavelength`, against 0.6 s. With 1,000, even 100
  samples take 5 s, or 20 s.
- **Very unstable samples.** One whose rays grow about a millionfold on the way out gets a second look
  in floats, and takes twice as long.
- **`--stop-after`.** It usually adds a tenth to a quarter to its samples' own time, and README.md's
  example takes under 0.1 s. If ties for the worst so far, or a cavity's length, make sweeping less
  than half as fast as just counting the failures, most of the time goes to counting until the end is
  known. The running totals then creep, a few times a second, and catch up afterward. Such a sweep
  takes up to about 2.5 times as long as its samples alone, even if the limit is never reached.
