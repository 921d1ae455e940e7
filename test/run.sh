#!/bin/sh
# Runs the built program on the example, and checks its tables from the outside.
set -eu

"$PROGRAM" "$(dirname "$0")/../examples/storm.json" out > printed
cmp printed out/summary.txt
grep -q '^COMPLETE: simulated 12 h' printed

# The water in the profiles has to match the flows.
awk -F, '
  function differs(a, b, by) { return a - b > by || b - a > by }
  FNR == 1 { next }
  FILENAME ~ /profiles/ { water[$1] += $6 * $5; next }
  differs($2, $3 + $4, 1e-8) { print "rain is missing at " $1 " h"; exit 1 }
  $1 in water {
    checked++
    if (differs(water[$1] - water[0], $3 - $5, 0.001)) { print "no balance at " $1 " h"; exit 1 }
  }
  END { if (checked != 7 || $2 != 8 || $4 <= 0 || $5 <= 0) exit 1 }
' out/profiles.csv out/flows.csv
