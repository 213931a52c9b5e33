#!/bin/sh
# Runs two wheels whose first list gets stuck through the built program, $PROGRAM, with --most 24.
set -eu

cases=$(dirname "$0")/cases

# README.md allows 20 s where 144 spokes usually take half a second. Only `stet test --thorough`
# optimizes the program, so a build that's slower than that gets as much longer.
start=$(date +%s%N)
"$PROGRAM" "$cases/slow_with_144_spokes.wheel" > usual
seconds=$((40 * ($(date +%s%N) - start) / 1000000000))
[ "$seconds" -gt 20 ] || seconds=20

# This counts the processor's time, so that a busy machine doesn't matter.
expect_in_time() {
  (ulimit -t "$seconds"; "$PROGRAM" --most 24 "$cases/$1.wheel" > out) || {
    echo "$1 got no answer in $seconds s"
    exit 1
  }

  sed 's/up to 24 nipples/up to 8 nipples/' out | diff - "$2"
}

expect_in_time slow_to_give_up "$cases/slow_to_give_up.out"
expect_in_time slow_with_144_spokes usual
