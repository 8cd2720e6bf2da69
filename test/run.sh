#!/bin/sh
# Tests the output and exit codes of the built program, $PROGRAM. It runs in an empty folder.
set -eu

# Runs a command, saves what it prints in the files out and err, and checks its exit code.
expect_exit() {
  expected_code=$1
  shift
  code=0
  "$@" > out 2> err || code=$?
  if [ "$code" != "$expected_code" ]; then
    echo "$*: expected exit code $expected_code, but got $code: $(cat err)"
    exit 1
  fi
}

expect_text() {
  grep -qF -- "$2" "$1" || { echo "expected '$2' in $1, but got: $(cat "$1")"; exit 1; }
}

samples=$(dirname "$0")/../samples

expect_exit 0 "$PROGRAM" settle "$samples/thirds.json"
expect_text out 'is left with -0.30.'

expect_exit 1 "$PROGRAM" audit "$samples/thirds.json"
expect_text out '0.05 EUR  11.75 + 5 x 3.65'

expect_exit 0 "$PROGRAM" reconcile "$samples/partly_paid.json"
expect_text out 'A-1001,Ada,correction,0.00,USD,-0.02,EUR,0.00'

expect_exit 0 "$PROGRAM" reconcile "$samples/partly_paid.json" --totals
expect_text out 'Ada,EUR,12.80,-0.02,12.78'

expect_exit 2 "$PROGRAM" settle missing
expect_text err 'no such file or folder'

expect_exit 0 "$PROGRAM" --help
expect_text out usage
