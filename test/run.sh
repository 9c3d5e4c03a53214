#!/bin/sh
# Sweeps cavities without apertures in the built program, $PROGRAM, on real threads. It checks the
# reports on large grids with several numbers of tasks, the largest grid and very long cavities, and
# that running totals add up and come on time.
set -eu
. "$(dirname "$0")/helpers.sh"

# Half of the gaps are shorter than the far mirror's radius, and so stable. The beam settles
# opposite that mirror's center of curvature, at offset + 200 mm * tilt.
save cavity 'mirror flat; gap 150.5..249.5; mirror 200 tilt -1..2 offset -0.1..0.1'
"$PROGRAM" cavity --grid 100 --tasks 1 > alone
grep -qx '1,000,000 samples: 500,000 stable, 500,000 unstable' alone
grep -qx 'worst drift 0.500000 mm at sample 999,901' alone

for tasks in 4 256; do
  "$PROGRAM" cavity --grid 100 --tasks "$tasks" > together
  diff alone together
done

# This is the first example in README.md.
save example "$readme_cavity"
"$PROGRAM" example --grid 25 > report
diff report - <<END
9,765,625 samples: 6,640,625 stable, 3,125,000 unstable
worst drift 16.750000 mm at sample 10,625
  line 2  tilt      0.500000  mrad  step 25 of 25
  line 4  offset    0.100000  mm    step 25 of 25
  line 5  length  346.666667  mm    step 17 of 25
  line 6  tilt     -0.500000  mrad  step 1 of 25
  line 6  offset   -0.100000  mm    step 1 of 25
END

# A thousand gaps tie at each end of the tilt, and with no range on the tilt, every sample does.
save some_tie 'mirror flat; gap 99..101; mirror 200 tilt -0.5..0.5'
save all_tie 'mirror flat; gap 99..101; mirror 200 tilt 0.5'
for tasks in 1 4 256; do
  "$PROGRAM" some_tie --grid 1001 --tasks "$tasks" > report
  grep -qx 'worst drift 0.100000 mm at sample 1' report
  "$PROGRAM" all_tie --grid 100000 --tasks "$tasks" > report
  grep -qx 'worst drift 0.100000 mm at sample 1' report
done

# Running totals are right, however often they're shown.
for tasks in 1 4; do
  "$PROGRAM" cavity --grid 200 --tasks "$tasks" --interval 1ms > /dev/null 2> totals
  expect_running_totals totals plain 8000000
done

# The largest grid can be drawn from, and a long cavity is no trouble.
"$PROGRAM" cavity --grid 9223372036854775807 --samples 1000 | grep '^1,000 samples: '
save long "mirror flat; $(repeat 10000 'gap 10.5; lens 100 offset -0.1..0.1') mirror flat"
"$PROGRAM" long --samples 100 > report
grep -qx '100 samples: 100 stable, 0 unstable' report

# Exact arithmetic would take far too long over these samples, which are all far from stable.
save unstable "mirror flat; $(repeat 5000 'gap 9.9..10.1; lens 2.499') mirror flat"
timeout 60 "$PROGRAM" unstable --samples 4000 > report
grep -qx '4,000 samples: 0 stable, 4,000 unstable' report

# Ten running totals have to come before the first batch is finished, which takes several seconds.
expect_timely_totals() {
  : > totals
  timeout 20 "$PROGRAM" "$@" --interval 100ms > /dev/null 2> totals &
  sweep=$!
  while [ "$(wc -l < totals)" -lt 10 ] && kill -0 "$sweep" 2> /dev/null; do sleep 0.1; done
  kill "$sweep" 2> /dev/null || true
  wait "$sweep" 2> /dev/null || true
  [ "$(head -n 10 totals | grep -c '^0 of ')" -eq 10 ] || { echo "late totals: $*"; exit 1; }
}

save slow "$(slow_cavity 1000)"
for tasks in 1 4 256; do
  expect_timely_totals slow --samples $((1024 * tasks)) --tasks "$tasks"
done

# Here the scouting alone, before any batch is dealt, takes minutes.
save slower "$(slow_cavity 10000)"
expect_timely_totals slower --samples 1000000000
