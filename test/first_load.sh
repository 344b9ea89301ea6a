#!/bin/sh
# Kills the C module in the middle of its first load, where a long table holds it up.
set -eu
. "$(dirname "$0")/advisor.sh"
start --once
wait $advisor
mv out expected

# The 14th field is the processor time that it has used, in hundredths of a second.
is_loading() { find_module && test "$(cut -d ' ' -f 14 "/proc/$module/stat")" -ge 3; }

add_long_table
start --once
eventually is_loading
signal_module KILL

wait $advisor
cmp out expected
grep -q 'killed by signal 9' err
