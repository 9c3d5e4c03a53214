#!/bin/sh
# Runs millions of samples with apertures through the built program, $PROGRAM, on real threads.
set -eu
. "$(dirname "$0")/helpers.sh"

# This is rod.txt in README.md.
cat > example <<END
mirror flat  tilt -0.5..0.5
gap 450
iris 3       offset -0.1..0.1
gap 450
mirror 1000  aperture 3.8
END

for tasks in 1 4 256; do
  "$PROGRAM" example --grid 1001 --wavelength 1064 --tasks "$tasks" > report
  diff report - <<END
1,002,001 samples: 1,002,001 stable, 0 unstable
worst drift 0.050000 mm at sample 1
  line 1  tilt    -0.500000  mrad  step 1 of 1,001
  line 3  offset  -0.100000  mm    step 1 of 1,001
yield 77.62%: 777,777 clear, 224,224 clipped
line 3 clips 0, least clearance 0.263036 mm at sample 1,001: walk-off 0.375000 mm, radius 0.574643 mm
  line 1  tilt     0.500000  mrad  step 1,001 of 1,001
  line 3  offset  -0.100000  mm    step 1 of 1,001
line 5 clips 224,224, least clearance -0.111987 mm at sample 1: walk-off 0.500000 mm, radius 1.007991 mm
  line 1  tilt    -0.500000  mrad  step 1 of 1,001
  line 3  offset  -0.100000  mm    step 1 of 1,001
END
done

# Half of the gaps are stable. The beam is 200 mm * tilt from the far mirror's center, so the 17
# tilts above 1.5 mrad clip.
save cavity 'mirror flat; gap 150.5..249.5; mirror 200 tilt -1..2 offset -0.1..0.1 aperture 0.6'
"$PROGRAM" cavity --grid 100 > report
grep -qx 'yield 41.50%: 415,000 clear, 85,000 clipped' report
grep -q '^line 3 clips 85,000, least clearance -0.100000 mm at sample 9,901: ' report

"$PROGRAM" cavity --samples 1000000 --wavelength 1064 --tasks 1 > alone
"$PROGRAM" cavity --samples 1000000 --wavelength 1064 --tasks 7 > together
diff alone together

# Running totals count the clear and the clipped too.
"$PROGRAM" cavity --grid 200 --tasks 4 --interval 1ms > /dev/null 2> totals
expect_running_totals totals apertures 8000000

# Every sample ties, with a clearance of exactly 0.
save all_tie 'mirror flat; gap 99..101; mirror 200 tilt 0.5 aperture 0.2'
timeout 60 "$PROGRAM" all_tie --grid 200000 > report
grep -qx 'yield 0.00%: 0 clear, 200,000 clipped' report
grep -q '^line 3 clips 200,000, least clearance 0.000000 mm at sample 1: ' report

# Each of a hundred apertures gets its line.
save long "mirror flat; $(repeat 100 'gap 10.5; lens 100 offset -0.1..0.1 aperture 3') mirror flat"
timeout 60 "$PROGRAM" long --samples 10000 --wavelength 1064 > report
[ "$(grep -c '^line [0-9]* clips ' report)" -eq 100 ]
