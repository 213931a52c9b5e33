#!/bin/sh
# Tests the output and exit codes of the built program, $PROGRAM. It runs in an empty folder.
set -eu

# Runs a command, saves what it prints in the files out and err, and checks its exit code.
expect_exit() {
  expected_code=$1
  shift
  code=0
  "$@" > out 2> err || code=$?
  if [ "$code" != "$expected_code" ]; then
    echo "$*: expected exit code $expected_code, but got $code: $(cat err)"
    exit 1
  fi
}

expect_text() {
  grep -qF -- "$2" "$1" || { echo "expected '$2' in $1, but got: $(cat "$1")"; exit 1; }
}

wheels=$(dirname "$0")/../wheels

expect_exit 0 "$PROGRAM" "$wheels/sound.wheel"
expect_text out 'The wheel is sound.'

expect_exit 0 "$PROGRAM" "$wheels/comeback.wheel"
expect_text out 'Slack when hitting a bump: spokes 8, 22.'
expect_text out 'spoke 22  left   tighten  6 quarter turns  from 300 N to 896 N'

expect_exit 0 "$PROGRAM" "$wheels/readings.wheel"
expect_text out 'should now read 22.0 to 22.5'

cases=$(dirname "$0")/cases
expect_exit 0 "$PROGRAM" --tighten-first "$cases/five_lines_of_both_kinds.wheel"
diff out "$cases/five_lines_of_both_kinds.tighten_first.out"

expect_exit 0 "$PROGRAM" "$wheels/loose.wheel"
expect_text out '1010 N on the right'

expect_exit 0 "$PROGRAM" < "$wheels/passenger.wheel"
expect_text out 'A stronger wheel is needed.'

expect_exit 2 "$PROGRAM" missing
expect_text err 'no such file or folder'

expect_exit 0 "$PROGRAM" --help
expect_text out usage
