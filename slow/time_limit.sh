#!/bin/sh
# Each of 60,000 lines misses its target by less than a step of any of eight pumps for one amine, and
# takes a search of its own to show it. The advisor has to give up after a minute, and say so. Run
# this in an empty folder, with PROGRAM set.
set -eu
mkdir ratios
amines=
for step in 8940 7920 4140 3240 9060 8700 3000 1440; do
  printf '100 1\n1500 2.5\n' >"ratios/dmae$step.ratios"
  amines="$amines${amines:+,}{\"name\": \"dmae$step\", \"g_per_mol\": 89.14, \"pka\": 9.23,
    \"price_per_kg\": 5.08, \"pump\": {\"step_g_per_h\": $step, \"max_steps\": 1000}}"
done

line='{"name": "%.0f", "upstream": "boiler", "condensate_kg_per_h": 7731.965, "co2_mg_per_kg": 1,
  "target_ph": 9, "returned_percent": {"min": 80, "max": 90}}'
cat >layout.json <<END
{"boiler": {"name": "boiler", "blowdown_kg_per_h": 0}, "ceiling_mg_per_kg": 9.542, "amines": [$amines],
 "lines": [$(seq -s , -f "$line" 60000)]}
END
printf 'line,kpa_abs\nboiler,1480\n' >pressures.csv

status=0
"$PROGRAM" --layout layout.json --pressures pressures.csv --tables ratios --every 1m --once >out || status=$?
test $status = 2
test "$(cat out)" = 'No advice: the search took more than 60s'
