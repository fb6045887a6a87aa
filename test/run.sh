#!/bin/sh
# Tests the output and exit codes of the built program, $PROGRAM. It runs in an empty folder.
set -eu

# Runs a command, saves what it prints in the files out and err, and checks its exit code.
expect_exit() {
  expected_code=$1
  shift
  code=0
  "$@" > out 2> err || code=$?
  if [ "$code" != "$expected_code" ]; then
    echo "$*: expected exit code $expected_code, but got $code: $(cat err)"
    exit 1
  fi
}

expect_text() {
  grep -qF -- "$2" "$1" || { echo "expected '$2' in $1, but got: $(cat "$1")"; exit 1; }
}

examples=$(dirname "$0")/../examples

expect_exit 0 "$PROGRAM" "$examples/noon.json"
expect_text out 'G-ALFA is grounded at LHR until 16:30'
expect_text out 'Plan 3 of 3'

sed 's/, "until": "16:30"//' "$examples/noon.json" > all-day.json
expect_exit 4 "$PROGRAM" all-day.json
expect_text out 'No plan was found'
expect_text out 'Short tonight:'

sed 's/"G-CHAR", "airport": "LHR"/"G-ALFA", "airport": "ZRH"/' all-day.json > no-plan.json
expect_exit 1 "$PROGRAM" no-plan.json
expect_text out 'No plan was found'

expect_exit 2 "$PROGRAM" missing
expect_text err 'no such file or folder'

# A plan that was only partly printed mustn't look like a success.
if [ -w /dev/full ]; then
  expect_exit 3 sh -c '"$0" "$1" > /dev/full' "$PROGRAM" "$examples/noon.json"
  expect_text err 'the output is incomplete'
fi

expect_exit 0 "$PROGRAM" --help
expect_text out usage
