#!/bin/sh
# Freezes the C module's process, which has to be replaced without the loss of a reading.
set -eu
. "$(dirname "$0")/advisor.sh"
start --every 100ms
await '^Cost: '
first_cost=$(grep '^Cost: ' out | head -n 1)

# A module that's working is left alone, for longer than the watchdog's five seconds.
find_module
healthy=$module
sleep 7
find_module
test "$module" = "$healthy"

is_replaced() { find_module && test "$module" != "$frozen"; }

# The second round freezes a process that was itself a replacement.
for _ in 1 2; do
  signal_module STOP
  frozen=$module
  eventually is_replaced
  await '^Cost: '
  test ! -e "/proc/$frozen"
done
test "$(grep -E '^(Cost|No )' out | sort -u)" = "$first_cost"
