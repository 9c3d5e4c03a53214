# Reviews

## 2027-01-07, at 389006c
One bug, in how long `--stop-after` takes. No report was wrong. Times are for `stet build` on four
cores.

### Bug: a stop can take minutes, when the samples up to it take under a second
Save this as long.txt. Its last gap starts just too short for the cavity to be stable:

    mirror 150 aperture 10
    gap 10
    iris 3 offset -0.1..0.1
    gap 10
    iris 3 offset -0.1..0.1
    gap 10
    iris 3 offset -0.1..0.1
    gap 169.9..189.9
    mirror 200 aperture 10

    $ tmp/main long.txt --grid 171 --wavelength 1064 --stop-after 5000000

**The right answer** is "stopped at sample 5,000,000 of 855,036,081: unstable", in about 0.3 s. That's
how long it takes with `gap 169.9..169.95`, where the first 5,000,211 samples and the report are just
the same. The ticket says that the sweep "doesn't work through the rest". NOTES.md says that an early
stop "may cost three times as much as its samples alone", and that a stage takes about 0.1 s.

**The program** gave the right report after 33 s, in each of three runs. For all but the last second
or so, every running total was "4,194,303 of 855,036,081", so it looked hung, and Ctrl-C would have
lost the report.

| Input | Time | With the last gap's range only 0.05 wide |
|-|-|-|
| As above | 33 s | 0.26 s |
| With `--grid 165 --stop-after 4400000` | 45 to 50 s | 0.25 s |
| As above, with 30 of `gap 2.5` and `iris 8` before a last `gap 94.9..114.9` | 141 s | 0.67 s |

It was seen only with an N of a million or more, and a stop shortly before the first stable samples.

### For the owner to decide
These are all as README.md or NOTES.md has them, but could mislead or cost a user.
- **A stopped `--samples` yield can be far off too.** README.md warns only about a stopped grid, and
  points to `--samples`. Its rod.txt with `--samples 1000000 --wavelength 1064` has a yield of 76.23%.
  With `--stop-after 1` it's 91.66%, and with 2 it's 89.47%, from just 12 and 19 samples.
- **A grid can miss the worst case, as `--samples` can.** `mirror 100 tilt 1`, `gap 99..101`,
  `mirror 100` with `--grid 10` has no unstable sample, though a gap of 100 is unstable. Where a range
  crosses the edge of stability, the worst drift depends on the steps. README.md's first cavity, with
  its tilts and offsets fixed at their worst, gives 16.75 mm with 25 steps, 56.125 mm with 101 and
  562.375 mm with 1,001. The report gives no hint of that.
- **Ctrl-C still gives no report,** with `--stop-after` or without.

### What was tried
- 37,000 drawn cavities, against a model in exact fractions that was written for this review. They had
  folds, irises, ties, numbers from 1e-323 to 1e307, and 1 to 16 tasks. Two thirds of them stopped
  early, and a quarter had a stable sample. Every report matched.
- 6,000 more, aimed at the bounds on rounding, which are only tested. Their gaps closed in on the edge
  of stability, or their clearances were within about 1e-24 of 0. All matched, but for two that had a
  diameter of 0 and were rightly refused.
- 400 sweeps with `--samples` and `--stop-after`. Each gave the report on just that many drawn samples.
- Odd values of N, grids and sample counts of 2^63 - 1, 256 tasks, and cavities of 1,000 lenses.
- Odd numerals and line ends, a link, a folder, a file that's cut short or given twice, the report as
  input, and output that's full or closed.

## 2027-01-07, at 9d0377e
A second look at the same code, where the review above didn't look. One more bug, also in how long
`--stop-after` takes. No report was wrong. Times are for four cores, and are much the same for
`stet build` and `stet release`.

### Bug: `--stop-after 1` can make a sweep 11 to 19 times as slow
Unlike the bug above, this needs no large N, and no sample has to fail. Save this as rods.txt:

    mirror flat  aperture 10
    gap 100
    iris 3       offset -0.1..0.1
    gap 50
    iris 3       offset -0.1..0.1
    gap 100
    iris 3       offset -0.1..0.1
    gap 100
    mirror 1000  tilt -0.5..0.5  aperture 10

    $ tmp/main rods.txt --grid 61 --wavelength 1064 --stop-after 1

and this, which has no apertures, as folded.txt:

    mirror flat
    gap 99..101
    mirror flat
    gap 99..101
    mirror flat
    gap 99..101
    mirror 1000 tilt -0.5..0.5

    $ tmp/main folded.txt --grid 101 --stop-after 1

**The right answer** is the usual report, since no sample fails, in about the time that it takes
without the option. NOTES.md says that a limit that's never reached "usually costs next to nothing",
and that a sweep "with thousands of ties in a row" takes "up to twice as long". It allows an early stop
three times the cost of its samples.

**The program** gave the right reports, but took over a minute where seconds would do:

| Input | With `--stop-after 1` | The whole grid, without it |
|-|-|-|
| rods.txt | 97 to 99 s | 7 to 9 s |
| folded.txt | 69 to 73 s | 4 to 6 s |
| rods.txt with `tilt 0..0.9`, which stops at sample 10,895,089 of 13,845,841 | 78 s | 4 s |

So in the last row, stopping early took 19 times as long as not stopping. The option cost next to
nothing with folded.txt's lines in the opposite order, or with `--samples 104060401` in place of its
grid.

A milder case is also beyond NOTES.md's "up to twice as long" for 100 apertures. Take
`mirror flat tilt -0.1..0.1` and `gap 100..101`, then 100 of `lens 20000 aperture 4 offset 0.05` and
`gap 1`, then `gap 100` and `mirror flat tilt -0.1..0.1`. With `--samples 1000000 --wavelength 1064`, it
takes 4 to 5 s, and 11 to 13 s with a limit that's never reached.

### For the owner to decide
- **Apertures that come nowhere near clipping can be most of a sweep's time.** Take `mirror flat`, four
  of `gap 100` and `iris 3 offset -0.1..0.1`, then `gap 100` and `mirror 1000`. With
  `--grid 41 --wavelength 1064`, it takes 6 s. With `aperture 10` on both mirrors, it takes 34 s, since
  every sample ties there. NOTES.md names this cost, but as 1 to 3 s a million samples for each
  aperture, and here it's 5 s.
- **A microcavity can be slow with `--wavelength`,** since NOTES.md's "too close" is a few millionths of
  a mm at any scale. Take `mirror 0.01 tilt -0.01..0.01 offset -0.000001..0.000001 aperture 0.008`,
  `gap 0.002..0.00201` and `mirror flat tilt -0.01..0.01 aperture 0.125`. A million drawn samples take
  0.09 s, but 3 s with `--wavelength 1064`.

### What was tried
- 3,000 drawn cavities with folds, lenses and irises, against rays traced off real circles by the law of
  reflection, with no element's matrix. Every verdict on stability matched, and so did the 1,589 stable
  ones' drifts, walk-offs and radii, to 0.0003 mm. With tilts and offsets ten times as large, up to
  0.05, three were further off, by up to 0.1 mm, as a first-order model may be.
- The fairness of `--samples`: 288 sweeps of up to 100 million samples, with up to 93 ranges, against
  the whole grid's stable share. They were off by about as much as chance gives.
- 30,000 running totals, with apertures, 1 to 64 tasks, and `--stop-after` or not. All added up, and
  none went backward. Of those that cover the first samples, 108 were compared with a sweep of just
  those, and matched.
- Fifteen cavities like real ones, from 2 µm to 4 km long, for speed. Memory stayed at 13 MB over 845
  million samples, and reached 575 MB with 256 tasks and 100 apertures.
- Five sweeps without `--stop-after`, against the program from before that option. The reports were the
  same, and came as quickly, to within a tenth.
- Signals, `nohup`, a 12 s suspension, 256 tasks on one core, and standard error that's unread, full or
  closed. Odd values of `--interval`, and options given twice.
- A slow pipe as the file, a file replaced during the sweep, UTF-16, pasted `±`, `−` and no-break
  spaces, decimal commas, and a numeral of 100,000 digits. Each was read rightly or refused.
