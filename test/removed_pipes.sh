#!/bin/sh
# Removes or replaces a pipe during a run. The cases run side by side, each in its own folder.
set -eu

header=flow,methane,carbon_dioxide,nitrogen,oxygen
reading=600,96,2,1.5,0.5

fail() { echo "$(basename "$PWD"): $1, but the log is: $(cat log)"; exit 1; }

has() { grep -qF -- "$1" log; }

wait_for_log() {
  for _ in $(seq 400); do
    if has "$1"; then return; fi
    sleep 0.05
  done
  fail "expected '$1'"
}

# Leaves north's pipe and the deliveries waiting for a writer, and south's feed open on 3.
start() {
  cat > plant.json <<END
{"reserve_grams": 500, "period_seconds": 60, "capacity_grams": 1000000, "skids": [
  {"name": "north", "band": {"floor": 37.5, "ceiling": 39}, "max_draw_grams": 900},
  {"name": "south", "band": {"floor": 37.5, "ceiling": 39}, "max_draw_grams": 900}
]}
END
  mkfifo north.csv south.csv dockets
  : > log
  timeout -s KILL 40 sh -c 'echo $$ > pid; exec "$@"' sh \
    "$PROGRAM" plant.json north.csv south.csv --tank 9000 --no-times --deliveries dockets > log &
  controller=$!
  trap 'kill -s KILL "$(cat pid)"' EXIT
  exec 3> south.csv
  printf '%s\n%s\n' "$header" "$reading" >&3
  wait_for_log 'south line 2: granted'
}

# Ends south's feed, and sets $code.
finish() {
  exec 3>&-
  code=0
  wait "$controller" || code=$?
  trap - EXIT
}

idle_deliveries_are_removed() {
  start
  echo "$header" > north.csv
  rm dockets
  echo D-7,5000 > dockets
  sleep 2
  has 'deliveries: stopped: "dockets"' || fail "expected the deliveries to stop"
  finish
  [ "$code" = 1 ] || fail "expected exit code 1, and not $code"
}

waiting_feed_is_replaced() {
  start
  rm north.csv
  mkfifo north.csv
  sleep 2
  has 'north: stopped: "north.csv"' || fail "expected north to stop"
  finish
  [ "$code" = 1 ] || fail "expected exit code 1, and not $code"
}

cases=
run_case() {
  mkdir "$*"
  (cd "$*"; "$@") &
  cases="$cases $!"
}

run_case idle_deliveries_are_removed
run_case waiting_feed_is_replaced

status=0
for each in $cases; do wait "$each" || status=1; done
exit "$status"
