#!/bin/sh
# Hangs the pressures and then a table, on named pipes, for several readings each. Those that are
# given up mustn't leave files open. Run this in an empty folder, with PROGRAM set.
set -eu
. "$(dirname "$0")/../test/advisor.sh"

open_files() { ls "/proc/$advisor/fd" | wc -l; }

# Takes the file, its name in the message, and how many readings of how many seconds to wait for.
outage() {
  mv "$1" whole
  mkfifo "$1"
  exec 3<>"$1"
  sleep 5
  at_first=$(open_files)
  sleep $(($3 * $4))
  test "$(grep -cx "No advice: $2: it couldn't be read within 30 seconds" out)" = "$3"
  test "$(open_files)" -le "$at_first"

  mv whole "$1"
  sleep 20
  await '^Cost: 11.25 '
}

start --every 1s
await '^Cost: '
outage pressures.csv pressures.csv 4 30
outage ratios/deae.ratios 'ratios: deae.ratios' 2 90
