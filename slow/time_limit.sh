#!/bin/sh
# Seven identical amines beside a dearer one give the search more ties than it can get through. The
# advisor has to say so after a minute. Run this in an empty folder, with PROGRAM set.
set -eu
mkdir ratios
amines=
for i in 1 2 3 4 5 6 7 8; do
  printf '100 1\n2000 1\n' >ratios/a$i.ratios
  price=$(test $i = 1 && echo 4.01 || echo 4)
  amines="$amines${amines:+,}{\"name\": \"a$i\", \"g_per_mol\": 90, \"pka\": 9.5,
    \"price_per_kg\": $price, \"pump\": {\"step_g_per_h\": 0.5, \"max_steps\": 1000}}"
done

cat >layout.json <<END
{"boiler": {"name": "boiler", "blowdown_kg_per_h": 0}, "ceiling_mg_per_kg": 50, "amines": [$amines],
 "lines": [{"name": "main", "upstream": "boiler", "condensate_kg_per_h": 50000,
            "co2_mg_per_kg": 2, "target_ph": 8.5}]}
END
printf 'line,kpa_abs\nboiler,1000\nmain,500\n' >pressures.csv

status=0
"$PROGRAM" --layout layout.json --pressures pressures.csv --tables ratios --every 1m --once >out || status=$?
test $status = 2
test "$(cat out)" = 'No advice: the search took more than 60s'
