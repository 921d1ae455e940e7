#!/bin/sh
# Runs the example season with probes that are logged every 15 minutes, and checks their table
# against the profiles.
set -eu

sed 's/"flows_every_h": 24/"flows_every_h": 0.25/' "$(dirname "$0")/../examples/season.json" > plain.json
sed 's/"bottom"/"sensors_cm": [0, 5, 29.99, 30, 47.3, 100], "bottom"/' plain.json > sensed.json
"$PROGRAM" plain.json plain > plain.printed
"$PROGRAM" sensed.json out > printed

cmp plain.printed printed
for name in flows.csv profiles.csv summary.txt; do cmp "plain/$name" "out/$name"; done
test ! -e plain/sensors.csv

# Each time in the flows has six rows.
awk -F, 'NR > 1 { for (i = 0; i < 6; i++) print $1 }' out/flows.csv > times
tail -n +2 out/sensors.csv | cut -d, -f1 | cmp times -

# Wherever there's a profile, each reading is on the line between its own layer's nearest cells.
awk -F, '
  function differs(a, b) { return (a - b) ^ 2 > 1e-14 * (b ^ 2 + 1) }
  FNR == 1 { next }
  FILENAME ~ /profiles/ {
    if (!(($1, $3) in first)) first[$1, $3] = FNR
    last[$1, $3] = FNR; depth[FNR] = $2; head[FNR] = $4; water[FNR] = $5
    next
  }
  $3 != ($2 < 30 ? 1 : 2) { print "the wrong layer at " $2 " cm"; exit 1 }
  ($1, $3) in first {
    checked++
    a = first[$1, $3]; while (a < last[$1, $3] && depth[a + 1] <= $2) a++
    b = last[$1, $3]; while (b > first[$1, $3] && depth[b - 1] >= $2) b--
    share = a == b ? 0 : ($2 - depth[a]) / (depth[b] - depth[a])
    if (differs($4, (1 - share) * head[a] + share * head[b])) { print "head: " $0; exit 1 }
    if (differs($5, (1 - share) * water[a] + share * water[b])) { print "water: " $0; exit 1 }
  }
  END { if (checked != 13 * 6) exit 1 }
' out/profiles.csv out/sensors.csv
