#!/bin/sh
# Changes the tables under the running advisor, which has to advise from them as they now are.
set -eu
. "$(dirname "$0")/advisor.sh"
table=ratios/cyclohexylamine.ratios
mv ratios first
cp -Rp first second
ln -s first ratios
start --every 100ms
await '^Cost: 11.25 '

# This edit keeps the file's size, time, inode and bounds.
sed 's/^450    9.0/450    5.0/' second/cyclohexylamine.ratios >$table
touch -r second/cyclohexylamine.ratios $table
await '^Cost: 11.84 '
cp $table whole

rm $table
signal_module KILL
await '^No advice: there was no cyclohexylamine.ratios '
cp whole $table
await '^Cost: 11.84 '

head -n 4 whole >$table
signal_module KILL
await '^No advice: boiler is at 1480 kPa, but the table for cyclohexylamine covers only 100 to 450 kPa$'
cp whole $table
await '^Cost: 11.84 '

change $table 's/^450 /oops /'
await '^No advice: ratios: cyclohexylamine.ratios: line 4: expected a pressure and a ratio$'
cp whole $table
await '^Cost: 11.84 '

ln -sfn second ratios
await '^Cost: 11.25 '
signal_module KILL
await '^== '
await '^Cost: 11.25 '

# A table may be a link to another in its folder, but not to anything outside it.
ln -s deae.ratios second/standby.ratios
await '^== '
await '^Cost: 11.25 '
ln -s ../whole second/outside.ratios
await '^No advice: ratios: outside.ratios: '
