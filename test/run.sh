#!/bin/sh
# Tests the output and exit codes of the built program.
. "$(dirname "$0")/helpers.sh"

expect_error() { grep -qF -- "$1" err || fail "expected '$1' on standard error"; }

write_plant north
mkdir feeds
printf '%s\r\n' "$header" "$reading" > feeds/north.csv

start log plant.json feeds/north.csv --tank 1000
expect_exit 0
expect_log 'north line 2: granted 431 g'
expect_log 'end: 569 g in the tank'

start log plant.json missing/north.csv --tank 1000
expect_exit 1
expect_log 'north: stopped: "missing/north.csv": no such file or folder'

start log missing feeds/north.csv --tank 1000
expect_exit 2
expect_error 'no such file or folder'

if [ -e /dev/full ]; then
  start /dev/full plant.json feeds/north.csv --tank 1000
  expect_exit 3
  expect_error "the log can't be written"
fi

start log --help
expect_exit 0
expect_log usage
