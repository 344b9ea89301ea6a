#!/bin/sh
# Seven very fine pumps for three amines give the search more ties than it can get through. The
# advisor has to say so after a minute. Run this in an empty folder, with PROGRAM set.
set -eu
mkdir ratios
amines=
while read -r name g_per_mol pka price step low_ratio high_ratio; do
  printf '100 %s\n1500 %s\n' "$low_ratio" "$high_ratio" >"ratios/$name.ratios"
  amines="$amines${amines:+,}{\"name\": \"$name\", \"g_per_mol\": $g_per_mol, \"pka\": $pka,
    \"price_per_kg\": $price, \"pump\": {\"step_g_per_h\": $step, \"max_steps\": 100000}}"
done <<END
mpa1   89.14 10.1 4.41 0.006 0.8 2
deae1 117.19 9.87 3.24 0.003 1.7 4.5
dmae   89.14 9.23 3.85 0.003 1   2.5
deae2 117.19 9.87 3.24 0.005 1.7 4.5
deae3 117.19 9.87 3.24 0.005 1.7 4.5
mpa2   89.14 10.1 4.46 0.003 0.8 2
deae4 117.19 9.87 3.24 0.003 1.7 4.5
END

cat >layout.json <<END
{"boiler": {"name": "boiler", "blowdown_kg_per_h": 896}, "ceiling_mg_per_kg": 15, "amines": [$amines],
 "lines": [
  {"name": "a", "upstream": "boiler", "condensate_kg_per_h": 6900, "co2_mg_per_kg": 0.9, "target_ph": 9},
  {"name": "b", "upstream": "boiler", "condensate_kg_per_h": 3300, "co2_mg_per_kg": 3.7, "target_ph": 8.8},
  {"name": "c", "upstream": "a", "condensate_kg_per_h": 2300, "co2_mg_per_kg": 1.9, "target_ph": 9},
  {"name": "d", "upstream": "boiler", "condensate_kg_per_h": 2200, "co2_mg_per_kg": 2.2, "target_ph": 8.8},
  {"name": "e", "upstream": "a", "condensate_kg_per_h": 7700, "co2_mg_per_kg": 3.1, "target_ph": 9}]}
END
printf 'line,kpa_abs\nboiler,1480\na,501\nb,782\nc,173\nd,235\ne,973\n' >pressures.csv

status=0
"$PROGRAM" --layout layout.json --pressures pressures.csv --tables ratios --every 1m --once >out || status=$?
test $status = 2
test "$(cat out)" = 'No advice: the search took more than 60s'
