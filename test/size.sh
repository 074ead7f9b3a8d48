#!/bin/sh
# Runs the built program on rounds far larger than a tanker's, with 20 filling points and 50
# possible demands at each stop.
set -eu

# Takes the number of stops, the capacity and any other lines, and leaves the card in `out`.
plan() {
  awk -v stops="$1" -v capacity="$2" 'BEGIN {
    print "capacity", capacity
    print "start Point 0"
    for (p = 1; p < 20; p++) print "fill Point", p
    for (s = 0; s < stops; s++) {
      printf "stop Street %d: ", s
      for (d = 1; d <= 50; d++) printf "%d at %d/1275%s", d * (1 + s % 13), d, (d < 50 ? ", " : "\n")
      if (s > 0) printf "distance Street %d -> Street %d: 0.%d\n", s - 1, s, 100 + s * 37 % 900
      for (p = 0; p < 20; p++) printf "distance Street %d <-> Point %d: %d.5\n", s, p, 1 + (s + p * p) % 29
    }
  }' > round
  printf '%s\n' "${3-}" >> round

  start=$(date +%s)
  "$PROGRAM" round > out
  echo "$1 stops and $2 drums took $(( $(date +%s) - start )) s"

  [ "$(grep -c 'If you run dry before the street is served' out)" = "$1" ]
}

plan 200 500
awk '/^Expected distance/ { shorter = $3 < $5 } END { exit !shorter }' out

# The largest tank covers all that these streets may want, so neither plan refills.
plan 6 100000
awk '/^Expected distance/ { same = $3 == $5 } END { exit !same }' out
[ "$(grep -c ' 0%  *0%$' out)" = 6 ]

# The same two rounds, with requests. The saving pays for one street, but not for all of them.
plan 200 500 'protect-all 0%
protect Street 6: 0%'
awk '/^Expected distance/ { between = $5 < $3 && $3 < $7 } END { exit !between }' out
grep -q '^Every street: NOT GRANTED' out
grep -q '^7\. Street 6  *0% ' out

plan 6 100000 'protect-all 0%'
grep -q '^Every street: granted, adds 0\.000 km\.$' out

# With `refill-up-to`. Street 6 may want 350 drums, and Street 1 only 100.
plan 200 500 'refill-up-to 99
protect Street 6: 0%
protect Street 1: 0%'
awk '/ left: +REFILL/ { found = 1; if (($2 == "to" ? $3 : $1) > 99) over = 1 } END { exit over || !found }' out
grep -q '^Street 6: NOT GRANTED, needs refill-up-to 349 or more\.$' out
grep -q '^Street 1: granted' out

# The largest tank never gets low enough to need a refill.
plan 6 100000 'refill-up-to 0
protect-all 0%'
grep -q '^Every street: granted, adds 0\.000 km\.$' out
