#!/bin/sh
# Runs the example season, and holds its totals to what README.md says of its long steps.
set -eu

"$PROGRAM" "$(dirname "$0")/../examples/season.json" out > printed

# These totals are from the model in src/model.tests, with gaps of at most 0.025 cm.
tail -n 1 out/flows.csv | awk -F, '
  function differs(a, b) { return a - b > 0.05 || b - a > 0.05 }
  $1 != 2880 || differs($3, 22.974) || differs($5, 4.492) { exit 1 }
  differs($9, 8.163) || differs($11, 21.974) { exit 1 }
'
