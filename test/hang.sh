#!/bin/sh
# Hangs a call inside the C module, on a named pipe that stays empty. The process isn't frozen, so
# the advisor has to end it when the call's 30 seconds are up.
set -eu
. "$(dirname "$0")/advisor.sh"
start --every 100ms
await '^Cost: '
first_cost=$(grep '^Cost: ' out | head -n 1)

# Opening the pipe to write waits until the rebuilt module has opened it to read.
mv ratios/deae.ratios table
mkfifo ratios/deae.ratios
signal_module KILL
exec 3>ratios/deae.ratios
mv table ratios/deae.ratios
find_module
hung=$module

sleep 20
await '^Cost: '
test ! -e "/proc/$hung"
test "$(grep -E '^(Cost|No )' out | sort -u)" = "$first_cost"
