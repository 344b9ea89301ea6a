#!/bin/sh
# Each of 800,000 lines only just misses its target, and takes a hard search of its own to show it.
# In all, that's some twenty times the minute after which the advisor has to give up, and say so.
# Run this in an empty folder, with PROGRAM set.
set -eu
mkdir ratios
amines=
while read -r name g_per_mol pka loss step steps; do
  printf '100 1\n1500 2\n' >"ratios/$name.ratios"
  amines="$amines${amines:+,}{\"name\": \"$name\", \"g_per_mol\": $g_per_mol, \"pka\": $pka, \"price_per_kg\": 4,
    \"deaerator_loss_percent\": $loss, \"pump\": {\"step_g_per_h\": $step, \"max_steps\": $steps}}"
done <<END
mopa1 89.14  9.69 0  22.879  10000
mopa2 89.14  9.69 0  118.4   100
deae1 117.19 9.87 20 0.4     100000
deae2 117.19 9.87 20 0.1     100000
deae3 117.19 9.87 20 12.533  100
deae4 117.19 9.87 20 17.6    10000
mopa3 89.14  9.69 0  323.294 100
mopa4 89.14  9.69 0  338.901 100
END

# The ceiling is 0.001 too low for 2,000,000 kg/h of steam, however many lines share that.
line='{"name": "%.0f", "upstream": "boiler", "condensate_kg_per_h": 2.5, "co2_mg_per_kg": 0.536,
  "target_ph": 9, "returned_percent": {"min": 80, "max": 80}}'
cat >layout.json <<END
{"boiler": {"name": "boiler", "blowdown_kg_per_h": 0}, "ceiling_mg_per_kg": 2.437, "amines": [$amines],
 "lines": [$(seq -s , -f "$line" 800000)]}
END
printf 'line,kpa_abs\nboiler,1480\n' >pressures.csv

status=0
"$PROGRAM" --layout layout.json --pressures pressures.csv --tables ratios --every 1m --once >out || status=$?
test $status = 2
test "$(cat out)" = 'No advice: the search took more than 60s'
