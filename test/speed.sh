#!/bin/sh
# Runs two wheels whose first list gets stuck through the built program, $PROGRAM, with --most 24.
set -eu

cases=$(dirname "$0")/cases

# README.md allows 20 s. This counts the processor's time, so that a busy machine doesn't matter.
run_in_time() {
  (ulimit -t 20; "$PROGRAM" --most 24 "$cases/$1.wheel" > out) || {
    echo "$1 got no answer in 20 s"
    exit 1
  }
}

run_in_time slow_to_give_up
sed 's/up to 24 nipples/up to 8 nipples/' out | diff - "$cases/slow_to_give_up.out"

run_in_time slow_with_144_spokes
"$PROGRAM" "$cases/slow_with_144_spokes.wheel" > usual
sed 's/up to 24 nipples/up to 8 nipples/' out | diff - usual
