# resonator

This command tells the designer of a laser cavity how much misalignment the cavity can take. You list
its mirrors, lenses and gaps, with a range for each tilt, offset or length that may vary. It tries
combinations of those values on all cores, and reports how many of them still hold a beam, how far the
beam moves at worst, and which combination does that. If the cavity has apertures, it also says where
the beam clips, and what share of the combinations pass.

## The words that it uses
- A **sample** is the cavity with one value chosen from each range. Each range is divided into evenly
  spaced **steps**, and the **grid** is every combination of them. A **sweep** tries all of those, or
  some that are drawn at random. Samples and steps are numbered from 1.
- A **round trip** takes a ray from the first mirror to the last and back. What it does to the ray's
  position and angle is a matrix with the entries A, B, C and D, whose **half-trace** is (A + D) / 2.
- A sample is **stable** if its half-trace is strictly between -1 and 1, so that rays stay near the
  axis however many round trips they make. Any other sample is **unstable**.
- A stable sample has one ray that repeats itself on every round trip, and the beam settles on it. The
  sample's **drift** is that ray's distance from the design axis, at the first mirror.

## Running a sweep
Build the program with `stet release -o out/resonator`, and save this as cavity.txt:

    # The first mirror is the reference plane.
    mirror flat  tilt -0.5..0.5
    gap 100
    lens 150     offset -0.1..0.1
    gap 280..380
    mirror 200   tilt -0.5..0.5  offset -0.1..0.1

Then try 25 steps of each of its five ranges, in every combination:

    $ out/resonator cavity.txt --grid 25
    0 of 9,765,625: 0 stable, 0 unstable
    9,765,625 samples: 6,640,625 stable, 3,125,000 unstable
    worst drift 16.750000 mm at sample 10,625
      line 2  tilt      0.500000  mrad  step 25 of 25
      line 4  offset    0.100000  mm    step 25 of 25
      line 5  length  346.666667  mm    step 17 of 25
      line 6  tilt     -0.500000  mrad  step 1 of 25
      line 6  offset   -0.100000  mm    step 1 of 25

The first line is a running total, and a longer sweep prints another every half second. Those go to
standard error. The rest is the report, which goes to standard output. It counts the samples, and names
the stable one that drifts most, with the value that it takes in each range and that range's line in
the file. Drifts are compared exactly, going by the file's decimals, and of samples that tie, the
lowest-numbered is reported.

**A grid can miss the worst case, since only its steps are tried.** A file with the lines
`mirror 100 tilt 1`, `gap 99..101` and `mirror 100` has no unstable sample with `--grid 10`, though a
gap of 100 is unstable. And near the edge of stability, the worst drift can depend on how many steps
there are, as can an aperture's least clearance. The second gap in cavity.txt crosses that edge at
350 mm, and the worst drift is 16.75 mm with 25 steps, 56.125 mm with 101 and 562.375 mm with 1,001.
None of those is the cavity's worst, as the drift keeps growing toward the edge. So before you quote a
worst figure, see that it holds with more steps, above all if only some of the samples are stable.

## Options
The command takes the cavity's file, or `-` for standard input, and needs `--grid`, `--samples` or both.

| Option | What it does |
|-|-|
| `--grid N` | It tries N even steps in each range, ends included, in every combination. The worst case may lie between steps, and be missed. |
| `--samples N` | It tries only N combinations, drawn at random from the grid, which has 101 steps without `--grid`. Each is drawn independently, so some may repeat and are counted again, and the worst case may be missed. Every run draws the same ones. |
| `--wavelength NM` | It allows for the beam's radius at each aperture, as [Apertures](#apertures) explains. The file has to have an aperture or an iris. |
| `--stop-after N` | It ends the sweep with the Nth sample that's unstable or clipped, as [Stopping early](#stopping-early) explains. N is a whole number, 1 or more. |
| `--tasks N` | It shares the work among 1 to 256 tasks. The default is one for each core. |
| `--interval 2s` | It sets the time between running totals. The default is 500ms. |

The command exits with 0 after a sweep, even if it stopped early or no sample is stable or clear. It
exits with 2 for bad input, and with 3 if the report couldn't be written.

## The cavity's file
The file has a line for each element, from one end mirror to the other. Lengths are in mm, and tilts
are in mrad.

| Line | Meaning |
|-|-|
| `mirror R` or `mirror flat` | R is the radius of curvature, and is positive for a concave mirror |
| `lens F` | a thin lens, whose focal length F is positive if it converges |
| `gap L` or `gap LOW..HIGH` | free space |
| `iris D` | an aperture of diameter D that bends nothing, such as a laser rod's end. It can't be first or last |

Any line may go on with `tilt` and `offset`, each with a range `LOW..HIGH` or a fixed value. So
`tilt 0.5` is always 0.5, and a tolerance of ±0.5 is `tilt -0.5..0.5`. A positive tilt turns the
reflected beam toward positive offsets. `#` starts a comment.

The model is first-order, in one plane, so it leaves out effects such as astigmatism. In it, tilt and
offset move the beam, but only a gap's length can make a stable cavity unstable. Tilting a lens or an
iris, or tilting or shifting a gap, changes nothing. Shifting a flat mirror or an iris moves only its
aperture.

## Apertures
An aperture is an opening that the beam has to fit through. An iris is one, and a mirror or a lens may
have one `aperture D`, in any order with its tilt and offset. D is its clear diameter in mm, and has to
be one number above 0, and not a range. The center of an aperture moves with its offset, and tilt
doesn't narrow it. Save this as rod.txt:

    mirror flat  tilt -0.5..0.5
    gap 450
    iris 3       offset -0.1..0.1
    gap 450
    mirror 1000  aperture 3.8

Then sweep it, with the wavelength in nm:

    $ out/resonator rod.txt --grid 1001 --wavelength 1064
    0 of 1,002,001: 0 stable, 0 unstable, 0 clear, 0 clipped
    1,002,001 samples: 1,002,001 stable, 0 unstable
    worst drift 0.050000 mm at sample 1
      line 1  tilt    -0.500000  mrad  step 1 of 1,001
      line 3  offset  -0.100000  mm    step 1 of 1,001
    yield 77.62%: 777,777 clear, 224,224 clipped
    line 3 clips 0, least clearance 0.263036 mm at sample 1,001: walk-off 0.375000 mm, radius 0.574643 mm
      line 1  tilt     0.500000  mrad  step 1,001 of 1,001
      line 3  offset  -0.100000  mm    step 1 of 1,001
    line 5 clips 224,224, least clearance -0.111987 mm at sample 1: walk-off 0.500000 mm, radius 1.007991 mm
      line 1  tilt    -0.500000  mrad  step 1 of 1,001
      line 3  offset  -0.100000  mm    step 1 of 1,001

The report now says where the beam clips, by these measures at each aperture of a stable sample:
- **Walk-off** is the distance from the aperture's center to the ray that repeats itself.
- **Radius** is the beam's, w, and is 0 without `--wavelength`. With it, w² = λ|B| / (π√(1 − h²)),
  where h is the half-trace, B is that entry of the matrix for the round trip that starts at that
  element, and π is 3.141592653589793. It's rounded to six decimals, halves up, before it's used.
- **Clearance** is D/2 − walk-off − 1.5w. The aperture clips the sample if that's 0 or less, exactly.

A stable sample is **clipped** if any aperture clips it, and otherwise it's **clear**. An unstable one
is neither. The **yield** is the clear share of all the samples, rounded down. Each aperture's line
counts the samples that it clips, whether or not others clip them too. It also names the stable sample
with the least clearance there, or the lowest-numbered of those that tie. NOTES.md says what apertures
cost in time.

## Stopping early
A sample **fails** if it's unstable or clipped. With `--stop-after N`, the sweep ends with the Nth
that fails, counting from sample 1. This grid would take minutes to sweep whole, but it stops at once:

    $ out/resonator cavity.txt --grid 101 --stop-after 1
    0 of 10,510,100,501: 0 stable, 0 unstable
    stopped at sample 714,071 of 10,510,100,501: unstable
      line 2  tilt     -0.500000  mrad  step 1 of 101
      line 4  offset   -0.100000  mm    step 1 of 101
      line 5  length  350.000000  mm    step 71 of 101
      line 6  tilt     -0.500000  mrad  step 1 of 101
      line 6  offset   -0.100000  mm    step 1 of 101
    714,071 samples: 714,070 stable, 1 unstable
    worst drift 56.125000 mm at sample 714,070
      line 2  tilt      0.500000  mrad  step 101 of 101
      line 4  offset    0.100000  mm    step 101 of 101
      line 5  length  349.000000  mm    step 70 of 101
      line 6  tilt     -0.500000  mrad  step 1 of 101
      line 6  offset   -0.100000  mm    step 1 of 101

The report begins with that sample, why it failed, and its settings. The rest is about the samples up
to and including it, as if there were no others. If fewer than N fail, it's the usual report.

**A stopped grid's yield says little about the whole grid.** A grid is swept in order, with the file's
first range changing fastest, so its last ranges may never leave their first steps, as line 6's don't
here.

**A stopped draw's yield rests only on the samples up to the stop.** `--samples` draws the same samples
with `--stop-after` as without it, but a small N ends it after just a few. rod.txt with
`--samples 1000000 --wavelength 1064` yields 76.23%, and with `--stop-after 1` it yields 91.66%, from
12 samples. For a yield that you can trust, use `--samples` without `--stop-after`: 10,000 samples are
nearly always within one percentage point of the whole grid's yield, and a million within a tenth. Or
make N large, and check how many samples the report covers. With `--stop-after 10000`, rod.txt yields
76.33%, from 42,253.

### How long a stop takes
A sweep with `--stop-after` takes at most about three times as long as the samples in its report would
take alone, plus a second, and usually one to two times. Its running totals keep moving, and never
count a sample past the stop. There are two exceptions to that time:
- Each core may finish a few samples that are past the stop, so a cavity in which a single sample takes
  seconds can cost that much more. That needs a huge cavity, and a sample that's too near the edge of
  stability or of clipping for floats to tell. It adds about a second with 40,000 elements, with 1,000
  apertures, or with numbers of 200,000 digits, and grows quickly beyond that.
- If the environment variable `STET_CORES` is set below `--tasks`, only that many tasks look for the
  stop, so that part is slower in proportion.

## What's proved, and what's tested
The proofs start from the cavity as it was read, and end at the totals that the report is worded from.
They don't show that a sweep finishes, or how soon. They cover how drifts and clearances are compared
and counted, but the formulas for a sample's drift, walk-off and beam radius are only tested.

These are proved outright:
- A sample has one step for each range, and that step is on the grid. Without `--samples`, there are
  as many samples as combinations, and no two have the same steps.
- A range's exact values are evenly spaced, and none is outside it.
- A half-trace that's worked out exactly is that of the round trip's matrices.
- A clearance is D/2 − walk-off − 1.5w.
- In all totals, running or final, stable plus unstable equals finished, clear plus clipped equals
  stable, and there's a worst drift exactly when some sample is stable.
- The rounding for a yield goes down, so it never turns less than 100% into 100.00%.
- A sweep counts as many samples as there are, unless `--stop-after N` stops it. A stopped sweep counts
  exactly N failures, and one that runs out of samples first counts fewer.

For speed, most samples are judged in floats, with a bound on how far rounding can have moved each
number. Those bounds are only tested. If they're right, these are proved too, for any number of tasks:
- A sample is stable exactly when its exact half-trace is strictly between -1 and 1.
- The final counts are right: how many samples are stable, how many are clear, and how many each
  aperture clips.
- The sample with the worst drift is stable. No stable sample drifts more, and no lower-numbered one
  drifts as much.
- If any sample is stable, a stable one is named for each aperture. No stable sample has less
  clearance there, and no lower-numbered one has as little.
- A stopped sweep ends on a sample that fails, and the reason that's found for it is true. Its counts,
  worst drift and least clearances are those of the samples up to and including that one.
- The totals that are kept during a sweep have the right counts for the samples added so far, and
  their worst drift is that of a stable sample.

The program checks as it runs that the tasks hand in each batch of samples exactly once, and otherwise
it ends with no report. The proofs about final totals rest on this check.

These are only tested:
- The bounds on rounding are right, and so is the floats' second look at a very unstable cavity.
  `Study.bounds_hold` in src/study.stet says just what the proofs assume. It's tried on random
  cavities, with numbers from all over the floats' range, on samples that close in on the edge of
  stability, and on misalignments that cancel.
- A sample's drift is where the beam settles. It's compared with a model that follows rays in exact
  fractions, and so are whole sweeps of random cavities that are full of ties. The floats' matrices are
  compared with a ray that's followed through each element, and with the textbook geometry of two
  mirrors.
- The walk-off and the beam's radius are right, along with the radius's B and its rounding. They're
  compared with the same model, and with the textbook's beam between two mirrors.
- A sweep finishes and is shared among its tasks, and the running totals on the screen are the ones
  that it keeps, and come on time. That's tried in simulated task orders, with the totals checked at
  every step, and on real threads.
- A stop comes in time, the running totals on the way keep moving and never pass it, and the report's
  opening lines name it. The built program is timed against the same samples alone, with the ranges in
  several orders, and with slow samples after the stop.
- The report has the right words, makes the yield from the right counts, and rounds to six decimals.
  The whole report on random cavities is compared with the model's, with `--stop-after` and without.
- The file and the options are read rightly, and drawn samples are spread evenly.

To check all of this, run `stet prove --thorough` and then `stet test --thorough --scripts`.
