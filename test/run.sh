#!/bin/sh
# Runs a million samples through the built program, $PROGRAM, on real threads.
set -eu

# Half of the gaps are shorter than the far mirror's radius, and so stable. The beam settles
# opposite that mirror's center of curvature, at offset + 200 mm * tilt.
cat > cavity <<END
mirror flat
gap 150.5..249.5
mirror 200  tilt -1..2  offset -0.1..0.1
END

"$PROGRAM" cavity --grid 100 --tasks 1 > alone
grep -qx '1,000,000 samples: 500,000 stable, 500,000 unstable' alone
grep -qx 'worst drift 0.500000 mm at sample 999,901' alone

for tasks in 4 256; do
  "$PROGRAM" cavity --grid 100 --tasks "$tasks" > together
  diff alone together
done

# This is the example in README.md.
cat > example <<END
# The first mirror is the reference plane.
mirror flat  tilt -0.5..0.5
gap 100
lens 150     offset -0.1..0.1
gap 280..380
mirror 200   tilt -0.5..0.5  offset -0.1..0.1
END

"$PROGRAM" example --grid 25 > report
diff report - <<END
9,765,625 samples: 6,640,625 stable, 3,125,000 unstable
worst drift 16.750000 mm at sample 10,625
  line 2  tilt      0.500000  mrad  step 25 of 25
  line 4  offset    0.100000  mm    step 25 of 25
  line 5  length  346.666667  mm    step 17 of 25
  line 6  tilt     -0.500000  mrad  step 1 of 25
  line 6  offset   -0.100000  mm    step 1 of 25
END

# A thousand gaps tie at each end of the tilt, and with no range on the tilt, every sample does.
printf 'mirror flat\ngap 99..101\nmirror 200 tilt -0.5..0.5\n' > some_tie
printf 'mirror flat\ngap 99..101\nmirror 200 tilt 0.5\n' > all_tie
for tasks in 1 4 256; do
  "$PROGRAM" some_tie --grid 1001 --tasks "$tasks" > report
  grep -qx 'worst drift 0.100000 mm at sample 1' report
  "$PROGRAM" all_tie --grid 100000 --tasks "$tasks" > report
  grep -qx 'worst drift 0.100000 mm at sample 1' report
done

# Every running total adds up, none goes backward, and some come in the middle of the sweep.
for tasks in 1 4; do
  "$PROGRAM" cavity --grid 200 --tasks "$tasks" --interval 1ms > /dev/null 2> totals
  tr -d ',:' < totals | awk '
    $3 != 8000000 || $4 + $6 != $1 || $1 < finished || $10 + 0 < drift { print; wrong = 1 }
    0 < $1 && $1 < $3 { midway += 1 }
    { finished = $1; drift = $10 + 0 }
    END { exit wrong || !midway }'
done

# The largest grid can be drawn from, and a long cavity is no trouble.
"$PROGRAM" cavity --grid 9223372036854775807 --samples 1000 | grep '^1,000 samples: '
awk 'BEGIN {
  print "mirror flat"
  for (i = 0; i < 10000; i++) print "gap 10.5\nlens 100 offset -0.1..0.1"
  print "mirror flat"
}' > long
"$PROGRAM" long --samples 100 > report
grep -qx '100 samples: 100 stable, 0 unstable' report

# Exact arithmetic would take far too long over these samples, which are all far from stable.
awk 'BEGIN {
  print "mirror flat"
  for (i = 0; i < 5000; i++) print "gap 9.9..10.1\nlens 2.499"
  print "mirror flat"
}' > unstable
timeout 60 "$PROGRAM" unstable --samples 4000 > report
grep -qx '4,000 samples: 0 stable, 4,000 unstable' report

# Writes a cavity that's on the edge of stability, so that every sample needs exact arithmetic.
slow_cavity() {
  awk -v folds="$1" 'BEGIN {
    print "mirror flat"
    for (i = 0; i < folds; i++) print "gap 10.4..10.5\nmirror flat"
  }'
}

# Ten running totals have to come before the first batch is finished, which takes several seconds.
expect_timely_totals() {
  : > totals
  timeout 20 "$PROGRAM" "$@" --interval 100ms > /dev/null 2> totals &
  sweep=$!
  while [ "$(wc -l < totals)" -lt 10 ] && kill -0 "$sweep" 2> /dev/null; do sleep 0.1; done
  kill "$sweep" 2> /dev/null || true
  wait "$sweep" 2> /dev/null || true
  [ "$(head -n 10 totals | grep -c '^0 of ')" -eq 10 ] || { echo "late totals: $*"; exit 1; }
}

slow_cavity 1000 > slow
for tasks in 1 4 256; do
  expect_timely_totals slow --samples $((1024 * tasks)) --tasks "$tasks"
done

# Here the scouting alone, before any batch is dealt, takes minutes.
slow_cavity 10000 > slower
expect_timely_totals slower --samples 1000000000
