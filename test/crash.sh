#!/bin/sh
# Crashes the C module under the running advisor, which has to rebuild it from its files and go on.
set -eu
. "$(dirname "$0")/advisor.sh"
start --every 100ms
await '^Cost: '
first_cost=$(grep '^Cost: ' out | head -n 1)

for _ in 1 2 3; do
  signal_module KILL
  await '^== '
  await '^Cost: '
done
test "$(grep -E '^(Cost|No )' out | sort -u)" = "$first_cost"

# While a table is damaged there's no advice, and the reading says why. The advisor is paused until
# the crash, since a reading that met the damage first would end the module, and leave none to kill.
kill -STOP $advisor
change ratios/deae.ratios 's/^450 /oops /'
signal_module KILL
kill -CONT $advisor
await '^No advice: ratios: deae.ratios: line 4: expected a pressure and a ratio$'
change ratios/deae.ratios 's/^oops /450 /'
await "^$first_cost"

change pressures.csv 's/,310/,90/'
await '^No advice: heating is at 90 kPa'

# Wider tables take effect, for the module and for the check of its bounds.
for table in ratios/*; do change "$table" 's/^100 /80 /'; done
await '^Cost: '
signal_module KILL
await '^== '
await '^Cost: '
