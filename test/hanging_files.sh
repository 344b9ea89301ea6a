#!/bin/sh
# Puts named pipes in the files' places, to stand for a share that hangs. Most cases wait for 30
# seconds, so they all run at once, each in a folder of its own.
set -eu
helpers="$(dirname "$0")/advisor.sh"

hang() {
  cp "$1" whole
  mkfifo pipe
  mv pipe "$1"
}

gives_up_and_recovers() {
  start --every 100ms
  await '^Cost: '
  hang "$1"
  sleep 28
  test "$(grep -c '^No ' out)" = 0
  mv whole "$1"
  eventually grep -qx "No advice: $1: it couldn't be read within 30 seconds" out
  await '^Cost: 11.25 '
}

gives_up_once() {
  hang "$1"
  start --once
  sleep 20
  eventually test -s out
  wait $advisor || status=$?
  test "$status" = 2
  test "$(cat out)" = "No advice: $1: it couldn't be read within 30 seconds"
}

# A table gets three tries, so one that hangs just once costs no reading.
tries_again() {
  start --every 100ms
  await '^Cost: '
  hang "$1"
  exec 3>"$1"
  mv whole "$1"
  sleep 20
  await '^Cost: 11.25 '
  test "$(grep -c '^No ' out)" = 0
}

reads_a_slow_pipe() {
  hang "$1"
  start --once
  sleep 20
  timeout 10 cp whole "$1"
  wait $advisor
  grep -q '^Cost: 11.25 ' out
}

# The first table has been read from the old folder by the time that the link is repointed.
never_mixes_folders() {
  mv ratios new
  cp -R new old
  ln -s old ratios
  change old/cyclohexylamine.ratios 's/^450    9.0/450    5.0/'
  hang "$1"
  start --once
  exec 3>"$1"
  ln -sfn new ratios
  cat whole >&3
  exec 3>&-
  wait $advisor
  grep -q '^Cost: 11.25 ' out
}

jobs=
try() {
  (cd "$(mktemp -d case.XXXXXX)" && . "$helpers"; "$@") &
  jobs="$jobs $!:$1:$2"
}

for file in layout.json pressures.csv; do
  try gives_up_and_recovers $file
  try gives_up_once $file
  try reads_a_slow_pipe $file
done
try tries_again ratios/deae.ratios
try reads_a_slow_pipe ratios/deae.ratios
try never_mixes_folders ratios/deae.ratios

failed=
for job in $jobs; do wait "${job%%:*}" || failed="$failed ${job#*:}"; done
test -z "$failed" || { echo "failed:$failed"; exit 1; }
