#!/bin/sh
# Dates the pressures back and forward, as a recorder that stops or has a wrong clock would.
set -eu
. "$(dirname "$0")/advisor.sh"
too_old="No advice: pressures.csv: it's older than --max-age allows, so the recorder may have stopped"

# Takes the exit code, a line that has to be printed, and more options.
once() {
  code=$1 line=$2 status=0
  shift 2
  start --once "$@"
  wait $advisor || status=$?
  test $status = "$code"
  grep -qx "$line" out
}

touch -t 202001010000 pressures.csv
start --every 100ms
await "^$too_old$"
head -n 1 out | grep -q '^== .*, with pressures written at 20[12].* ==$'
test "$(sed -n 2,3p out)" = "$too_old"
touch -d '59 minutes ago' pressures.csv
await '^Cost: 11.25 '
touch -d '61 minutes ago' pressures.csv
await "^$too_old$"
touch -d 'next year' pressures.csv
await '^Cost: 11.25 '
kill $advisor
wait $advisor || true

touch -t 202001010000 pressures.csv
once 0 'Cost: 11.25 a day'
once 2 "$too_old" --max-age 1h

# A link is as old as its file, and a pipe is as old as what it delivers.
mv pressures.csv saved.csv
ln -s saved.csv pressures.csv
once 2 "$too_old" --max-age 1h
rm pressures.csv
mkfifo pressures.csv
touch -t 202001010000 pressures.csv
(sleep 1 && timeout 20 cp saved.csv pressures.csv) &
once 0 'Cost: 11.25 a day' --max-age 1h
