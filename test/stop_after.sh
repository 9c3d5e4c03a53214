#!/bin/sh
# Stops long sweeps early in the built program, $PROGRAM, on real threads.
set -eu
. "$(dirname "$0")/helpers.sh"

# This is the example in README.md. The whole grid would take minutes.
save example "$readme_cavity"
for tasks in 1 4 256; do
  timeout 60 "$PROGRAM" example --grid 101 --stop-after 1 --tasks "$tasks" > report
  diff report - <<END
stopped at sample 714,071 of 10,510,100,501: unstable
  line 2  tilt     -0.500000  mrad  step 1 of 101
  line 4  offset   -0.100000  mm    step 1 of 101
  line 5  length  350.000000  mm    step 71 of 101
  line 6  tilt     -0.500000  mrad  step 1 of 101
  line 6  offset   -0.100000  mm    step 1 of 101
714,071 samples: 714,070 stable, 1 unstable
worst drift 56.125000 mm at sample 714,070
  line 2  tilt      0.500000  mrad  step 101 of 101
  line 4  offset    0.100000  mm    step 101 of 101
  line 5  length  349.000000  mm    step 70 of 101
  line 6  tilt     -0.500000  mrad  step 1 of 101
  line 6  offset   -0.100000  mm    step 1 of 101
END
done

# A stop among drawn samples gives the report of a sweep that draws just that many.
cat > cavity <<END
mirror flat aperture 1
gap 150.5..249.5
mirror 200  tilt -1..2  offset -0.1..0.1  aperture 1.6
END

timeout 60 "$PROGRAM" cavity --samples 9223372036854775807 --wavelength 1064 --stop-after 2000000 \
  --interval 1ms > stopped 2> totals
last=$(tr -d , < stopped | awk 'NR == 1 { print $4 }')
"$PROGRAM" cavity --samples "$last" --wavelength 1064 > drawn
tail -n +5 stopped | diff - drawn
tr -d , < drawn | awk '/^yield/ { clipped = $5 } NR == 1 { unstable = $5 }
  END { exit !clipped || unstable + clipped != 2000000 }'
expect_running_totals totals apertures 9223372036854775807 "$last"

# No sample fails here, and each row of gaps ties for a drift that's the worst so far.
save rising 'mirror flat; gap 99..101; mirror 200 tilt 0..0.5'
"$PROGRAM" rising --grid 3001 > whole
timeout 60 "$PROGRAM" rising --grid 3001 --stop-after 1 | diff - whole

# Every sample here is slow, so even one full batch, or scouting the whole grid, would take minutes.
save slow "$(slow_cavity 5000)"
timeout 60 "$PROGRAM" slow --samples 1000000000 --stop-after 2 > report
grep -qx 'stopped at sample 2 of 1,000,000,000: unstable' report

# Whole rows of these samples tie, for a drift or a clearance that isn't the worst.
save rods "$(rods -0.5..0.5)"
save rising_rods "$(rods 0..0.9)"
save folded "$folded"

timeout 60 "$PROGRAM" rods --grid 31 --wavelength 1064 --stop-after 1 > report
diff report - <<END
923,521 samples: 923,521 stable, 0 unstable
worst drift 0.500000 mm at sample 1
  line 3  offset  -0.100000  mm    step 1 of 31
  line 5  offset  -0.100000  mm    step 1 of 31
  line 7  offset  -0.100000  mm    step 1 of 31
  line 9  tilt    -0.500000  mrad  step 1 of 31
yield 100.00%: 923,521 clear, 0 clipped
line 1 clips 0, least clearance 3.897119 mm at sample 1: walk-off 0.500000 mm, radius 0.401921 mm
  line 3  offset  -0.100000  mm    step 1 of 31
  line 5  offset  -0.100000  mm    step 1 of 31
  line 7  offset  -0.100000  mm    step 1 of 31
  line 9  tilt    -0.500000  mrad  step 1 of 31
line 3 clips 0, least clearance 0.284010 mm at sample 31: walk-off 0.600000 mm, radius 0.410660 mm
  line 3  offset   0.100000  mm    step 31 of 31
  line 5  offset  -0.100000  mm    step 1 of 31
  line 7  offset  -0.100000  mm    step 1 of 31
  line 9  tilt    -0.500000  mrad  step 1 of 31
line 5 clips 0, least clearance 0.268008 mm at sample 931: walk-off 0.600000 mm, radius 0.421328 mm
  line 3  offset  -0.100000  mm    step 1 of 31
  line 5  offset   0.100000  mm    step 31 of 31
  line 7  offset  -0.100000  mm    step 1 of 31
  line 9  tilt    -0.500000  mrad  step 1 of 31
line 7 clips 0, least clearance 0.219324 mm at sample 28,831: walk-off 0.600000 mm, radius 0.453784 mm
  line 3  offset  -0.100000  mm    step 1 of 31
  line 5  offset  -0.100000  mm    step 1 of 31
  line 7  offset   0.100000  mm    step 31 of 31
  line 9  tilt    -0.500000  mrad  step 1 of 31
line 9 clips 0, least clearance 3.752217 mm at sample 1: walk-off 0.500000 mm, radius 0.498522 mm
  line 3  offset  -0.100000  mm    step 1 of 31
  line 5  offset  -0.100000  mm    step 1 of 31
  line 7  offset  -0.100000  mm    step 1 of 31
  line 9  tilt    -0.500000  mrad  step 1 of 31
END

timeout 60 "$PROGRAM" rising_rods --grid 31 --wavelength 1064 --stop-after 1 > report
diff report - <<END
stopped at sample 714,985 of 923,521: clipped
  line 3  offset  -0.100000  mm    step 1 of 31
  line 5  offset  -0.100000  mm    step 1 of 31
  line 7  offset  -0.100000  mm    step 1 of 31
  line 9  tilt     0.720000  mrad  step 25 of 31
714,985 samples: 714,985 stable, 0 unstable
worst drift 0.720000 mm at sample 714,985
  line 3  offset  -0.100000  mm    step 1 of 31
  line 5  offset  -0.100000  mm    step 1 of 31
  line 7  offset  -0.100000  mm    step 1 of 31
  line 9  tilt     0.720000  mrad  step 25 of 31
yield 99.99%: 714,984 clear, 1 clipped
line 1 clips 0, least clearance 3.677119 mm at sample 714,985: walk-off 0.720000 mm, radius 0.401921 mm
  line 3  offset  -0.100000  mm    step 1 of 31
  line 5  offset  -0.100000  mm    step 1 of 31
  line 7  offset  -0.100000  mm    step 1 of 31
  line 9  tilt     0.720000  mrad  step 25 of 31
line 3 clips 0, least clearance 0.064010 mm at sample 714,985: walk-off 0.820000 mm, radius 0.410660 mm
  line 3  offset  -0.100000  mm    step 1 of 31
  line 5  offset  -0.100000  mm    step 1 of 31
  line 7  offset  -0.100000  mm    step 1 of 31
  line 9  tilt     0.720000  mrad  step 25 of 31
line 5 clips 0, least clearance 0.048008 mm at sample 714,985: walk-off 0.820000 mm, radius 0.421328 mm
  line 3  offset  -0.100000  mm    step 1 of 31
  line 5  offset  -0.100000  mm    step 1 of 31
  line 7  offset  -0.100000  mm    step 1 of 31
  line 9  tilt     0.720000  mrad  step 25 of 31
line 7 clips 1, least clearance -0.000676 mm at sample 714,985: walk-off 0.820000 mm, radius 0.453784 mm
  line 3  offset  -0.100000  mm    step 1 of 31
  line 5  offset  -0.100000  mm    step 1 of 31
  line 7  offset  -0.100000  mm    step 1 of 31
  line 9  tilt     0.720000  mrad  step 25 of 31
line 9 clips 0, least clearance 3.532217 mm at sample 714,985: walk-off 0.720000 mm, radius 0.498522 mm
  line 3  offset  -0.100000  mm    step 1 of 31
  line 5  offset  -0.100000  mm    step 1 of 31
  line 7  offset  -0.100000  mm    step 1 of 31
  line 9  tilt     0.720000  mrad  step 25 of 31
END

timeout 60 "$PROGRAM" folded --grid 61 --stop-after 1 > report
diff report - <<END
13,845,841 samples: 13,845,841 stable, 0 unstable
worst drift 0.500000 mm at sample 1
  line 2  length  99.000000  mm    step 1 of 61
  line 4  length  99.000000  mm    step 1 of 61
  line 6  length  99.000000  mm    step 1 of 61
  line 7  tilt    -0.500000  mrad  step 1 of 61
END

# The samples up to the stop are unstable, and slow ones follow it.
save edge "$(near_the_edge 'gap 169.9..189.9')"
timeout 60 "$PROGRAM" edge --grid 171 --wavelength 1064 --stop-after 5000000 > report
diff report - <<END
stopped at sample 5,000,000 of 855,036,081: unstable
  line 3  offset    0.052941  mm  step 131 of 171
  line 5  offset    0.098824  mm  step 170 of 171
  line 7  offset    0.100000  mm  step 171 of 171
  line 8  length  169.900000  mm  step 1 of 171
5,000,000 samples: 0 stable, 5,000,000 unstable
no worst drift, since no sample is stable
yield 0.00%: 0 clear, 0 clipped
END

timeout 60 "$PROGRAM" edge --grid 165 --stop-after 4400000 > report
diff report - <<END
stopped at sample 4,400,000 of 741,200,625: unstable
  line 3  offset    0.032927  mm  step 110 of 165
  line 5  offset    0.023171  mm  step 102 of 165
  line 7  offset    0.096341  mm  step 162 of 165
  line 8  length  169.900000  mm  step 1 of 165
4,400,000 samples: 0 stable, 4,400,000 unstable
no worst drift, since no sample is stable
yield 0.00%: 0 clear, 0 clipped
END
