#!/bin/sh
# Freezes the C module after its last answer. With --once, the advisor has to exit without noticing.
set -eu
. "$(dirname "$0")/advisor.sh"

# A very long name makes the advice longer than a pipe holds, so the advisor waits for it to be read.
printf 's/tank farm/%0500000d/' 0 >rename.sed
change layout.json --file=rename.sed
change pressures.csv --file=rename.sed
mkfifo advice
"$PROGRAM" --layout layout.json --pressures pressures.csv --tables ratios --once >advice 2>err &
advisor=$!
exec 3<advice

read -r _ <&3
signal_module STOP
cat <&3 >out
wait $advisor
grep -q '^Cost: ' out
test ! -s err
