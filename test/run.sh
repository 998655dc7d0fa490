#!/bin/sh
# Tests the output and exit codes of the built program, $PROGRAM. It runs in an empty folder.
set -eu

# Runs a command, saves what it prints in the files out and err, and checks its exit code.
expect_exit() {
  expected_code=$1
  shift
  code=0
  "$@" > out 2> err || code=$?
  if [ "$code" != "$expected_code" ]; then
    echo "$*: expected exit code $expected_code, but got $code: $(cat err)"
    exit 1
  fi
}

expect_text() {
  grep -qF -- "$2" "$1" || { echo "expected '$2' in $1, but got: $(cat "$1")"; exit 1; }
}

cat > plant.json <<END
{"reserve_grams": 500, "period_seconds": 60, "skids": [
  {"name": "north", "band": {"floor": 37.5, "ceiling": 39}, "max_draw_grams": 900}
]}
END
mkdir feeds
printf 'flow,methane,carbon_dioxide,nitrogen,oxygen\r\n600,96,2,1.5,0.5\r\n' > feeds/north.csv

expect_exit 0 "$PROGRAM" plant.json feeds/north.csv --tank 1000
expect_text out 'north line 2: granted 431 g'
expect_text out 'end: 569 g in the tank'

expect_exit 1 "$PROGRAM" plant.json missing/north.csv --tank 1000
expect_text out 'north: stopped: "missing/north.csv": no such file or folder'

expect_exit 2 "$PROGRAM" missing feeds/north.csv --tank 1000
expect_text err 'no such file or folder'

if [ -e /dev/full ]; then
  expect_exit 3 sh -c '"$PROGRAM" plant.json feeds/north.csv --tank 1000 > /dev/full'
  expect_text err "the log can't be written"
fi

expect_exit 0 "$PROGRAM" --help
expect_text out usage
