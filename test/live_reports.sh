#!/bin/sh
# Runs the sample reporter on the points of a daemon that still runs.
. test/helpers/common.sh
. test/helpers/background.sh

build daemon reporter

# Takes the end of a period from 0, and how many of its seconds have no level.
expect_absent() {
  $out/reporter vliet 0 "$1" "$1" 1 < $out/stored.txt | grep -q " $2 with no level"
}

# A running daemon's points lack up to 3,599 readings, until one more comes or it's stopped.
for step in 1 5; do
  start $out/stored.txt $out/daemon
  seq 0 3599 | awk -v step=$step '{ print "vliet", step * $1, -420 + int($1 / 20), 0, 0 }' >&3
  wait_until has_read_all
  expect_absent $((3599 * step + 1)) $((3599 * step))
  echo "vliet $((3600 * step)) -240 0 0" >&3
  wait_until expect_absent $((3600 * step + 1)) 0

  echo "vliet $((3601 * step)) -240 0 0" >&3
  wait_until has_read_all
  expect_absent $((3601 * step + 1)) $step
  stop TERM 0
  expect_absent $((3601 * step + 1)) 0
done
