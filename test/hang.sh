#!/bin/sh
# Hangs a call inside the C module, by stopping the one thread that's loading a long table. The
# process isn't frozen, so the advisor has to end it when the call's 30 seconds are up.
set -eu
. "$(dirname "$0")/advisor.sh"
add_long_table
start --every 100ms
await '^Cost: '
first_cost=$(grep '^Cost: ' out | head -n 1)

find_module
hung=$module
began=$(date +%s)
python3 "$(dirname "$0")/stop_busy_thread.py" "$hung"
if test -s "${SKIP_FILE:-}"; then exit; fi
test $(($(date +%s) - began)) -ge 25

await '^Cost: '
test ! -e "/proc/$hung"
test "$(grep -E '^(Cost|No )' out | sort -u)" = "$first_cost"
