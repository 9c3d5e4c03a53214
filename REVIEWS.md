# Reviews

## 2027-01-07, at 389006c
One bug, in how long `--stop-after` takes. No report was wrong. Times are for `stet build` on four
cores.

### Bug: a stop can take minutes, when the samples up to it take under a second
Save this as long.txt. Its last gap starts just too short for the cavity to be stable:

    mirror 150 aperture 10
    gap 10
    iris 3 offset -0.1..0.1
    gap 10
    iris 3 offset -0.1..0.1
    gap 10
    iris 3 offset -0.1..0.1
    gap 169.9..189.9
    mirror 200 aperture 10

    $ tmp/main long.txt --grid 171 --wavelength 1064 --stop-after 5000000

**The right answer** is "stopped at sample 5,000,000 of 855,036,081: unstable", in about 0.3 s. That's
how long it takes with `gap 169.9..169.95`, where the first 5,000,211 samples and the report are just
the same. The ticket says that the sweep "doesn't work through the rest". NOTES.md says that an early
stop "may cost three times as much as its samples alone", and that a stage takes about 0.1 s.

**The program** gave the right report after 33 s, in each of three runs. For all but the last second
or so, every running total was "4,194,303 of 855,036,081", so it looked hung, and Ctrl-C would have
lost the report.

| Input | Time | With the last gap's range only 0.05 wide |
|-|-|-|
| As above | 33 s | 0.26 s |
| With `--grid 165 --stop-after 4400000` | 45 to 50 s | 0.25 s |
| As above, with 30 of `gap 2.5` and `iris 8` before a last `gap 94.9..114.9` | 141 s | 0.67 s |

It was seen only with an N of a million or more, and a stop shortly before the first stable samples.

### For the owner to decide
These are all as README.md or NOTES.md has them, but could mislead or cost a user.
- **A stopped `--samples` yield can be far off too.** README.md warns only about a stopped grid, and
  points to `--samples`. Its rod.txt with `--samples 1000000 --wavelength 1064` has a yield of 76.23%.
  With `--stop-after 1` it's 91.66%, and with 2 it's 89.47%, from just 12 and 19 samples.
- **A grid can miss the worst case, as `--samples` can.** `mirror 100 tilt 1`, `gap 99..101`,
  `mirror 100` with `--grid 10` has no unstable sample, though a gap of 100 is unstable. Where a range
  crosses the edge of stability, the worst drift depends on the steps. README.md's first cavity, with
  its tilts and offsets fixed at their worst, gives 16.75 mm with 25 steps, 56.125 mm with 101 and
  562.375 mm with 1,001. The report gives no hint of that.
- **Ctrl-C still gives no report,** with `--stop-after` or without.

### What was tried
- 37,000 drawn cavities, against a model in exact fractions that was written for this review. They had
  folds, irises, ties, numbers from 1e-323 to 1e307, and 1 to 16 tasks. Two thirds of them stopped
  early, and a quarter had a stable sample. Every report matched.
- 6,000 more, aimed at the bounds on rounding, which are only tested. Their gaps closed in on the edge
  of stability, or their clearances were within about 1e-24 of 0. All matched, but for two that had a
  diameter of 0 and were rightly refused.
- 400 sweeps with `--samples` and `--stop-after`. Each gave the report on just that many drawn samples.
- Odd values of N, grids and sample counts of 2^63 - 1, 256 tasks, and cavities of 1,000 lenses.
- Odd numerals and line ends, a link, a folder, a file that's cut short or given twice, the report as
  input, and output that's full or closed.
