#!/bin/sh
# Tests the output and exit codes of the built program, $PROGRAM. It runs in an empty folder.
set -eu

# Runs a command, saves what it prints in the files out and err, and checks its exit code.
expect_exit() {
  expected_code=$1
  shift
  code=0
  "$@" > out 2> err || code=$?
  if [ "$code" != "$expected_code" ]; then
    echo "$*: expected exit code $expected_code, but got $code: $(cat err)"
    exit 1
  fi
}

expect_text() {
  grep -qF -- "$2" "$1" || { echo "expected '$2' in $1, but got: $(cat "$1")"; exit 1; }
}

# The README's examples.
cp "$(dirname "$0")"/../example/* .
expect_exit 1 "$PROGRAM" --capacities capacities.csv --fills fills.csv *.dex
expect_text err "jan-01.dex:2: left out lines 2-11: the record's checksum is 2FA5"
expect_text out 'Total to load: 17, plus 1 unknown selection'
expect_exit 1 "$PROGRAM" --capacities capacities.csv --fills fills.csv --visit 2027-01-08T09:00 *.dex
expect_text out 'Total for the truck: about 24, plus 1 unknown selection'
expect_exit 1 "$PROGRAM" --capacities capacities.csv --fills fills.csv --machine VM1002 --machine VM1001 *.dex
expect_text out 'Machine VM1002'
expect_text out 'Total to load: 17, plus 1 unknown selection'

expect_exit 2 "$PROGRAM" --capacities missing --fills missing missing
expect_text err 'no such file or folder'

expect_exit 0 "$PROGRAM" --help
expect_text out usage
