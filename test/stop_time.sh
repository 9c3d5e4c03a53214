#!/bin/sh
# Checks that the built program, $PROGRAM, takes at most three times as long with --stop-after as its
# samples do alone, plus a second. This goes by processor time, so that a busy machine doesn't matter.
# It needs the optimized program that `stet test --thorough --scripts` builds. The quick build warns
# of slow tasks on standard error, where this allows only running totals.
set -eu
. "$(dirname "$0")/helpers.sh"

tasks=2
wrong=0

# Sweeps a cavity that has semicolons between its lines, and prints the seconds for each task.
seconds() {
  save cavity "$1"
  (timeout 120 "$PROGRAM" cavity $2 --tasks "$tasks" --interval 100ms > report 2> totals; times) \
    | tr ms '  ' | awk -v tasks="$tasks" 'END { print (60 * ($1 + $3) + $2 + $4) / tasks }'
}

# Takes a cavity, its options, a limit, and the cavity whose samples are the ones to compare with.
expect_in_time() {
  alone=$(seconds "$4" "$2")
  mv report alone
  stopped=$(seconds "$1" "$2 --stop-after $3")
  test -s report
  if awk "BEGIN { exit $stopped <= 3 * $alone + 1 }"; then
    echo "$stopped s, against $alone s alone: $1 with $2 --stop-after $3"
    wrong=1
  fi

  if grep -v '^[0-9,]* of [0-9,]*: [0-9,]* stable, ' totals; then wrong=1; fi
  if uniq -c totals | awk '$1 > 30 { stuck = 1 } END { exit !stuck }'; then
    echo "the running totals stood still for 3 s: $1 with $2 --stop-after $3"
    wrong=1
  fi
}

# Nothing fails in these, so the report is the whole grid's.
expect_whole_in_time() {
  expect_in_time "$1" "$2" 1 "$1"
  diff alone report
}

# Whole rows of these samples tie.
expect_whole_in_time "$(rods -0.5..0.5)" "--grid 41 --wavelength 1064"

# This one stops late, and even its whole grid is quick.
rising=$(rods 0..0.9)
expect_in_time "$rising" "--grid 41 --wavelength 1064" 1 "$rising"
grep -q '^stopped at sample 2,205,473 ' report

expect_whole_in_time "$folded" "--grid 81"

# In each of these, one range sets the drift, and the others make ties. It's tried in each place in
# the file, so that the ties come in short rows and long, and with the worst row first and last.
# A length with many digits makes each tie slow.
fold='mirror flat; gap 99..101'
gaps="gap 99..101.$(printf '%01500d' 1); $fold; $fold"
for range in -0.9..0 0..0.9; do
  for rim in '' 'aperture 10'; do
    for lines in \
      "mirror 1000 tilt $range; $gaps; $fold; mirror flat $rim" \
      "mirror flat; $gaps; lens 1000 offset $range; gap 99..101; mirror flat $rim" \
      "mirror flat; $gaps; $fold; mirror 1000 tilt $range $rim"
    do
      expect_whole_in_time "$lines" "--grid 17"
    done
  done
done

# Drawn samples come in no order, and with many apertures, a few ties cost a lot.
guide=$(repeat 100 'lens 20000 aperture 4 offset 0.05; gap 1')
flat='mirror flat tilt -0.1..0.1'
expect_whole_in_time "$flat; gap 100..101; $guide gap 100; $flat" "--samples 300000 --wavelength 1064"

# The first step of the last gap is unstable, and holds the stop. The next is stable, and all of its
# samples tie.
expect_in_time "$(near_the_edge 'gap 169.9..189.9')" "--grid 171 --wavelength 1064" 5000000 \
  "$(near_the_edge 'gap 169.9')"

# In each of these, the samples up to the stop are quick, and those of the last gap's next step are
# slow. First they're slow to rank, and the stop comes at several distances before them.
irises=$(repeat 30 'gap 2.5; iris 8')
for limit in 900000 1000000 1030301; do
  expect_in_time "$(near_the_edge "$irises gap 94.9..114.9")" "--grid 101 --wavelength 1064" \
    "$limit" "$(near_the_edge "$irises gap 94.9")"
done

# Then they're on the edge of stability, and so slow even to count. The first of them fail.
folds="mirror flat tilt -1..1; $(repeat 2000 'gap 10.4; mirror flat tilt 0.1')"
for limit in 1 3; do
  expect_in_time "$folds gap 10..50010; mirror 20820" "--grid 5001" "$limit" \
    "$folds gap 10; mirror 20820"
  grep -q "^stopped at sample 5,00$((1 + limit)) " report
done

exit "$wrong"
