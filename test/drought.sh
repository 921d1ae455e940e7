#!/bin/sh
# At the default settings, every texture gets through a month's drought and then a cloudburst.
set -eu

month='"from_h": 0, "to_h": 744'

# The rows of the table in textures.tests.
grep -E '^  [a-z_]+ +\| 0' "$(dirname "$0")/../src/textures.tests" | tr -d '|' > textures
test "$(wc -l < textures)" -eq 12

while read -r name theta_r theta_s alpha n ks; do
  cat > "$name.json" <<END
{
  "layers": [{
    "thickness_cm": 30, "initial": {"head_cm": -100},
    "soil": {"theta_r": $theta_r, "theta_s": $theta_s, "alpha_per_cm": $alpha, "n": $n, "ks_cm_per_h": $ks}
  }],
  "rain": [{"from_h": 720, "to_h": 721, "cm_per_h": 10}],
  "evaporation": [{$month, "cm_per_h": 0.02}],
  "transpiration": [{$month, "cm_per_h": 0.03}], "roots": {"depth_cm": 25},
  "bottom": "free_drainage", "balance_tolerance_cm": 0.00001,
  "duration_h": 744, "flows_every_h": 1, "profiles_every_h": 744
}
END
  "$PROGRAM" "$name.json" "$name" > "$name.printed" &
done < textures
wait

while read -r name _; do
  echo "$name"
  grep -q '^COMPLETE: simulated 744 h' "$name.printed"

  # Each hour's losses are from 0 to their potential, and the water in the profiles matches the flows.
  awk -F, '
    function is_outside(a, low, high) { return a < low || a > high }
    FNR == 1 { next }
    FILENAME ~ /profiles/ { water[$1] += $6 * $5; next }
    is_outside($9 - evaporated, 0, 0.02 + 1e-8) { print "evaporation at " $1 " h"; exit 1 }
    is_outside($11 - transpired, 0, 0.03 + 1e-8) { print "transpiration at " $1 " h"; exit 1 }
    { evaporated = $9; transpired = $11; kept = $3 - $5 - $9 - $11 }
    END {
      if (evaporated <= 0 || transpired <= 0) exit 1
      if (is_outside(water[744] - water[0] - kept, -1e-5, 1e-5)) exit 1
    }
  ' "$name/profiles.csv" "$name/flows.csv"
done < textures
