# The cavities and checks that the scripts share. This has no #! line, so that it isn't run as one.
# A cavity is kept with semicolons between its lines, as in the tests in src/.

# Takes a file's name and a cavity, and saves it there.
save() {
  printf '%s\n' "$2" | tr ';' '\n' > "$1"
}

# Takes a count and some lines, and prints them that many times, with a semicolon after each time.
repeat() {
  awk -v count="$1" -v lines="$2" 'BEGIN { while (count--) printf "%s; ", lines }'
}

# This is cavity.txt in README.md.
readme_cavity='# The first mirror is the reference plane.
mirror flat  tilt -0.5..0.5
gap 100
lens 150     offset -0.1..0.1
gap 280..380
mirror 200   tilt -0.5..0.5  offset -0.1..0.1'

iris='iris 3 offset -0.1..0.1'

# Takes the far mirror's tilt. The irises' offsets never move the beam, so all the samples with the
# same tilt tie.
rods() {
  echo "mirror flat aperture 10; gap 100; $iris; gap 50; $iris; gap 100; $iris; gap 100;" \
    "mirror 1000 tilt $1 aperture 10"
}

# The gaps never move the beam either, and there's no aperture.
folded="$(repeat 3 'mirror flat; gap 99..101') mirror 1000 tilt -0.5..0.5"

# Takes the lines before the far mirror. If their gaps add up to just under 170 mm, the cavity is
# unstable. If they're just over, it's stable, and all of its samples tie.
near_the_edge() {
  echo "mirror 150 aperture 10; $(repeat 3 "gap 10; $iris") $1; mirror 200 aperture 10"
}

# Takes a number of folds. The cavity is on the edge of stability, so that every sample needs exact
# arithmetic.
slow_cavity() {
  echo "mirror flat; $(repeat "$1" 'gap 10.4..10.5; mirror flat')"
}

# Takes a file of running totals, `plain` or `apertures`, the number of samples that they're out of,
# and the last sample if the sweep stopped early. Each total has to add up, and none may go backward
# or past the last sample. Some have to come in the middle of the sweep, and if there are apertures,
# after a sample has been clipped.
expect_running_totals() {
  tr -d ',:' < "$1" | awk -v kind="$2" -v samples="$3" -v last="${4:-$3}" '
    { has_apertures = kind == "apertures"; drift = $NF == "mm" ? $(NF - 1) + 0 : 0 }
    $3 "" != samples "" || $4 + $6 != $1 { print; wrong = 1 }
    has_apertures && ($9 != "clear" || $11 != "clipped" || $8 + $10 != $4) { print; wrong = 1 }
    $1 < finished || $1 > last + 0 || drift < worst { print; wrong = 1 }
    0 < $1 && $1 < last + 0 && (!has_apertures || 0 < $10) { midway += 1 }
    { finished = $1; worst = drift }
    END { exit wrong || !midway }'
}
