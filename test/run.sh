#!/bin/sh
# Tests the output and exit codes of the built program, $PROGRAM. It runs in an empty folder.
set -eu

# Runs a command, saves what it prints in the files out and err, and checks its exit code.
expect_exit() {
  expected_code=$1
  shift
  code=0
  "$@" > out 2> err || code=$?
  if [ "$code" != "$expected_code" ]; then
    echo "$*: expected exit code $expected_code, but got $code: $(cat err)"
    exit 1
  fi
}

expect_text() {
  grep -qF -- "$2" "$1" || { echo "expected '$2' in $1, but got: $(cat "$1")"; exit 1; }
}

printf 'month,Sales\n2024-01,1\n2024-02,2\n2024-03,3\n' > sales.csv
expect_exit 0 "$PROGRAM" sales.csv --total Sales --to quarter
expect_text out '2024-Q1      6'

expect_exit 1 "$PROGRAM" sales.csv --total Rent --to quarter
expect_text err 'no column is headed "Rent"'

expect_exit 2 "$PROGRAM" missing.csv --total Sales --to quarter
expect_text err 'no such file or folder'

# A table that couldn't be written mustn't look like a success.
if [ -w /dev/full ]; then
  expect_exit 3 sh -c '"$PROGRAM" sales.csv --total Sales --to quarter > /dev/full'
  expect_text err 'the output is incomplete'
fi

expect_exit 0 "$PROGRAM" --help
expect_text out usage
expect_text out 'saturday,sunday) (can be repeated)'
expect_text out 'the other closed days (can be repeated)'
