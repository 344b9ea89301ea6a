#!/bin/sh
# Crashes the C module under the running advisor, which has to rebuild it from its files and go on.
set -eu
cp -R "$(dirname "$0")/../example/." .
"$PROGRAM" --layout layout.json --pressures pressures.csv --tables ratios --every 100ms >out 2>err &
advisor=$!
trap 'kill $advisor' EXIT

# Waits for a line that's printed from now on.
await() {
  skip=$(wc -l <out)
  for _ in $(seq 300); do
    if tail -n "+$((skip + 1))" out | grep -q "$1"; then return; fi
    sleep 0.1
  done
  echo "never printed: $1"
  tail -n 20 out err
  exit 1
}

# The advisor's child is only a launcher. The module's process is that one's child.
crash_module() {
  for _ in $(seq 300); do
    if pkill -KILL -P "$(pgrep -P $advisor)"; then return; fi
    sleep 0.1
  done
  echo "the module isn't running"
  exit 1
}

# Files are replaced whole, as a recorder or an editor would.
change() {
  sed "$2" "$1" >changed
  mv changed "$1"
}

touch out
await '^Cost: '
first_cost=$(grep '^Cost: ' out | head -n 1)

for _ in 1 2 3; do
  crash_module
  await '^== '
  await '^Cost: '
done
test "$(grep -E '^(Cost|No )' out | sort -u)" = "$first_cost"

# The rebuild reads the files. While one is damaged there's no advice, and the log says why.
change ratios/deae.ratios 's/^450 /oops /'
crash_module
await '^No advice: the ratio module keeps failing'
grep -q 'deae.ratios: line 4: expected a pressure and a ratio' err
change ratios/deae.ratios 's/^oops /450 /'
await "^$first_cost"

change pressures.csv 's/,170/,90/'
await '^No advice: tank farm is at 90 kPa'
