#!/bin/sh
# Runs the built program on the most cells that it allows, and on a year of daily storms.
set -eu

loam='"soil": {"theta_r": 0.078, "theta_s": 0.43, "alpha_per_cm": 0.036, "n": 1.56, "ks_cm_per_h": 1.04}'

# scenario THICKNESS_CM CELL_CM HOURS RAIN [MEMBERS]
scenario() {
  cat <<END
{
  "layers": [{"thickness_cm": $1, $loam, "initial": {"head_cm": -100}}],
  "rain": [$4], "bottom": "free_drainage", "cell_cm": $2, "balance_tolerance_cm": 0.001,
  "duration_h": $3, "flows_every_h": 1, "profiles_every_h": 240${5:+, $5}
}
END
}

scenario 1000000 1 0.0005 '{"from_h": 0, "to_h": 1, "cm_per_h": 2}' > deep.json
"$PROGRAM" deep.json deep
test "$(wc -l < deep/profiles.csv)" -eq 2000033

sun='[{"from_h": 0, "to_h": 1, "cm_per_h": 0.05}]'
roots='"roots": {"depth_cm": 1000000}'
sensors="\"sensors_cm\": [$(seq -f %.0f 0 1000000 | paste -s -d, -)]"
scenario 1000000 1 0.0005 '' "\"evaporation\": $sun, \"transpiration\": $sun, $roots, $sensors" > deep.json
"$PROGRAM" deep.json deep
grep -q '^transpiration   0.000025 cm' deep/summary.txt
test "$(wc -l < deep/sensors.csv)" -eq 2000003
tail -n 1 deep/sensors.csv | grep -q '^0.0005,1000000,1,'

storms=$(awk 'BEGIN {
  for (day = 0; day < 365; day++)
    printf "%s{\"from_h\": %d, \"to_h\": %d, \"cm_per_h\": 3}", day ? "," : "", 24 * day, 24 * day + 1
}')
scenario 30 1 8760 "$storms" > year.json
"$PROGRAM" year.json year
test "$(wc -l < year/flows.csv)" -eq 8762
tail -n 1 year/flows.csv | grep -q '^8760,1095,'

# A closed column of clay needs an iteration for each cell as it fills, and shallow layers add cells.
clay='"soil": {"theta_r": 0.068, "theta_s": 0.38, "alpha_per_cm": 0.008, "n": 1.09, "ks_cm_per_h": 0.2}'
layers=$(for cm in 0.2 0.5 1.5 3 475; do
  echo "{\"thickness_cm\": $cm, $clay, \"initial\": {\"head_cm\": -100}}"
done | paste -s -d, -)
cat > closed.json <<END
{
  "layers": [$layers], "rain": [{"from_h": 0, "to_h": 45, "cm_per_h": 0.19}], "bottom": "no_flow",
  "balance_tolerance_cm": 0.001, "duration_h": 45, "flows_every_h": 12, "profiles_every_h": 45
}
END
"$PROGRAM" closed.json closed
