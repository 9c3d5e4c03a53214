# resonator

Sweeps the tilts, offsets and gap lengths of a laser cavity on all cores. It reports how many samples
are stable, the worst beam drift at the first mirror, and which sample gave it.

Build it with `stet release -o out/resonator`. Then list the elements from one end mirror to the
other, with lengths in mm and tilts in mrad. Save this as cavity.txt:

    # The first mirror is the reference plane.
    mirror flat  tilt -0.5..0.5
    gap 100
    lens 150     offset -0.1..0.1
    gap 280..380
    mirror 200   tilt -0.5..0.5  offset -0.1..0.1

and try 25 steps of each range, in every combination:

    $ out/resonator cavity.txt --grid 25
    0 of 9,765,625: 0 stable, 0 unstable
    9,765,625 samples: 6,640,625 stable, 3,125,000 unstable
    worst drift 16.750000 mm at sample 10,625
      line 2  tilt      0.500000  mrad  step 25 of 25
      line 4  offset    0.100000  mm    step 25 of 25
      line 5  length  346.666667  mm    step 17 of 25
      line 6  tilt     -0.500000  mrad  step 1 of 25
      line 6  offset   -0.100000  mm    step 1 of 25

The first line is a running total. Those go to standard error, and the report to standard output.
Drifts are compared exactly, going by the file's decimals, and of samples that tie, the
lowest-numbered is reported.

## The cavity's file
| Line | Meaning |
|-|-|
| `mirror R` or `mirror flat` | R is the radius of curvature, and is positive for a concave mirror |
| `lens F` | a thin lens, whose focal length F is positive if it converges |
| `gap L` or `gap LOW..HIGH` | free space |

Any line may go on with `tilt` and `offset`, each with a range `LOW..HIGH` or a fixed value. So
`tilt 0.5` is always 0.5, and a tolerance of ±0.5 is `tilt -0.5..0.5`. A positive tilt turns the
reflected beam toward positive offsets. `#` starts a comment, and `-` as the file is standard input.

The model is first-order, in one plane. In it, tilt and offset move the beam, but only a gap's length
can make a stable cavity unstable. Tilting a lens, shifting a flat mirror, or doing either to a gap
changes nothing.

## Options
| Option | Meaning |
|-|-|
| `--grid N` | N even steps in each range, ends included, in every combination |
| `--samples N` | only N combinations, drawn at random from the grid, which has 101 steps without `--grid`. Each is drawn independently, so some may repeat and are counted again, and the worst case may be missed |
| `--tasks N` | 1 to 256 tasks. The default is one for each core |
| `--interval 2s` | the time between running totals. The default is 500ms |

It needs `--grid`, `--samples` or both. It exits with 0 after a sweep, even if no sample is stable,
with 2 for bad input, and with 3 if the report couldn't be written.

## What's proved, and what's tested
The proofs start from the cavity as it was read, and end at the totals that the report is worded from.
They cover the calls that return.

Proved outright:
- A sample has one step for each range, and that step is on the grid. Without `--samples`, there are
  as many samples as combinations, and no two have the same steps.
- A range's exact values are evenly spaced, and none is outside it.
- A half-trace that's worked out exactly is that of the round trip's matrices.
- In all totals, running or final, stable plus unstable equals finished, and there's a worst drift
  exactly when some sample is stable.
- A finished sweep has counted as many samples as there are.

Proved if the bounds on the floats' rounding are right:
- A sample is stable exactly when its exact half-trace is strictly between -1 and 1.
- A finished sweep's stable count is that of all its samples. The reported sample is stable, no stable
  one drifts more, and no lower-numbered one drifts as much. That holds for any number of tasks, in
  any order.
- A running total's worst drift is the exact drift of a stable sample, and comes from a batch that's
  been handed in.

Checked as the sweep runs: that the tasks hand in every batch, and none twice. Otherwise the program
stops with no report. The proofs about a finished sweep rest on this check.

Only tested:
- The bounds on rounding, which `Study.bounds_hold` in src/study.stet states. A sample's exact
  half-trace and drift are within the bounds on their floats, and the floats' second look at a very
  unstable cavity gives the right verdict or none. A test checks that statement on drawn cavities,
  with numbers from all over the floats' range, on samples that close in on the edge of stability,
  and on misalignments that cancel.
- That the exact drift is where the beam settles. The proofs above take a sample's drift to be
  whatever `exact.drift` returns. It's compared with a model that follows rays in exact fractions,
  and so are whole sweeps of drawn cavities that are full of ties. The floats' matrices are compared
  with a ray that's followed through each element, and with the textbook geometry of two mirrors.
- That a sweep finishes, is shared among its tasks, and shows its running totals on time. That's
  tried in simulated task orders, with the totals checked at every step, and on real threads.
- The report's wording, and its rounding to six decimals. The whole report on drawn cavities is
  compared with the model's.
- Reading the file and the options, and the spread of random samples.
