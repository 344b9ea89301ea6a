#!/bin/sh
# Each of 400,000 lines only just misses its target, and takes a search of its own to show it. The
# advisor has to give up after a minute, and say so. Run this in an empty folder, with PROGRAM set.
set -eu
mkdir ratios
amines=
while read -r name g_per_mol pka loss step; do
  printf '100 1\n1500 2\n' >"ratios/$name.ratios"
  amines="$amines${amines:+,}{\"name\": \"$name\", \"g_per_mol\": $g_per_mol, \"pka\": $pka, \"price_per_kg\": 4,
    \"deaerator_loss_percent\": $loss, \"pump\": {\"step_g_per_h\": $step, \"max_steps\": 1000}}"
done <<END
cha1   99.17 10.63 20 11.2
morph1 87.12 8.49  10 25.2
cha2   99.17 10.63 20 13.2
cha3   99.17 10.63 20 16.8
mea    61.08 9.5   0  24
morph2 87.12 8.49  10 10
morph3 87.12 8.49  10 6.8
END

line='{"name": "%.0f", "upstream": "boiler", "condensate_kg_per_h": 3.896, "co2_mg_per_kg": 1.076,
  "target_ph": 9, "returned_percent": {"min": 80, "max": 80}}'
cat >layout.json <<END
{"boiler": {"name": "boiler", "blowdown_kg_per_h": 0}, "ceiling_mg_per_kg": 2.868, "amines": [$amines],
 "lines": [$(seq -s , -f "$line" 400000)]}
END
printf 'line,kpa_abs\nboiler,1480\n' >pressures.csv

status=0
"$PROGRAM" --layout layout.json --pressures pressures.csv --tables ratios --every 1m --once >out || status=$?
test $status = 2
test "$(cat out)" = 'No advice: the search took more than 60s'
