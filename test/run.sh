#!/bin/sh
# Tests the output and exit codes of the built program, $PROGRAM. It runs in an empty folder.
set -eu

# Runs a command, saves what it prints in the files out and err, and checks its exit code.
expect_exit() {
  expected_code=$1
  shift
  code=0
  "$@" > out 2> err || code=$?
  if [ "$code" != "$expected_code" ]; then
    echo "$*: expected exit code $expected_code, but got $code: $(cat err)"
    exit 1
  fi
}

expect_text() {
  grep -qF -- "$2" "$1" || { echo "expected '$2' in $1, but got: $(cat "$1")"; exit 1; }
}

printf 'boat Tern\nrope A1 0-50m wet 400kg\n' > good.tally
expect_exit 0 "$PROGRAM" good.tally
expect_text out 'All boats   1 of 1    50.000  400.000'

printf 'boat Skua\nrope A2 0-50m wet 400kg loss 15%%\n' > vague.tally
expect_exit 1 "$PROGRAM" good.tally vague.tally
expect_text out "vague.tally:2:30: 15% doesn't say which weight"

expect_exit 2 "$PROGRAM" missing
expect_text err 'no such file or folder'

if [ -e /dev/full ]; then
  expect_exit 3 sh -c '"$PROGRAM" good.tally > /dev/full'
fi

expect_exit 0 "$PROGRAM" --help
expect_text out usage
