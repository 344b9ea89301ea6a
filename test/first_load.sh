#!/bin/sh
# Kills the C module in the middle of its first load, where a named pipe holds it up.
set -eu
. "$(dirname "$0")/advisor.sh"
start --once
wait $advisor
mv out expected

# Opening the pipe to write waits until the module has opened it to read.
mv ratios/deae.ratios table
mkfifo ratios/deae.ratios
start --once
exec 3>ratios/deae.ratios
mv table ratios/deae.ratios
signal_module KILL

wait $advisor
cmp out expected
grep -q 'killed by signal 9' err
