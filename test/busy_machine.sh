#!/bin/sh
# Ends the only feed while deliveries are still in their pipe, and starves the program of time. The
# cases run side by side, each in its own folder.
set -eu

fail() { echo "$(basename "$PWD"): $1, but the log ends: $(tail -n 5 log)"; exit 1; }

# Leaves the program paused, with the feed open on 3 and the deliveries on 4.
start() {
  cat > plant.json <<END
{"reserve_grams": 500, "period_seconds": 60, "capacity_grams": 100000000, "skids": [
  {"name": "north", "band": {"floor": 37.5, "ceiling": 39}, "max_draw_grams": 900}
]}
END
  mkfifo north.csv dockets
  timeout -s KILL 60 sh -c 'echo $$ > pid; exec "$@"' sh \
    "$PROGRAM" plant.json north.csv --tank 400 --no-times --deliveries dockets > log &
  controller=$!
  trap 'kill -s KILL "$(cat pid)"' EXIT
  exec 3> north.csv 4> dockets
  echo flow,methane,carbon_dioxide,nitrogen,oxygen >&3
  program=$(cat pid)
  kill -s STOP "$program"
}

# Lets the program run for only a moment at a time, with $1 seconds between, and then to its end.
starve() {
  for _ in $(seq 20); do
    kill -s CONT "$program" 2> /dev/null || break
    sleep 0.0002
    kill -s STOP "$program" 2> /dev/null || break
    sleep "$1"
  done
  kill -s CONT "$program" 2> /dev/null || true
  code=0
  wait "$controller" || code=$?
  trap - EXIT
}

# Checks that deliveries 1 to $1, of 1 g each, were accepted in order and counted.
expect_accepted() {
  accepted=$(awk '$4 == "accepted" && $5 == n + 1 ":" { n++ } END { print n + 0 }' log)
  [ "$accepted" = "$1" ] || fail "expected $1 to be accepted, and not $accepted"
  grep -q "^total: 400 g at the start, $1 g delivered" log || fail "expected them in the total"
}

burst() {
  start
  seq -f %g,1 9000 >&4
  exec 4>&- 3>&-
  starve 0.15
  expect_accepted 9000
  [ "$code" = 0 ] || fail "expected exit code 0, and not $code"
}

cases=
run_case() {
  mkdir "$*"
  (cd "$*"; "$@") &
  cases="$cases $!"
}

for try in 1 2 3 4; do run_case burst "$try"; done

status=0
for each in $cases; do wait "$each" || status=1; done
exit "$status"
