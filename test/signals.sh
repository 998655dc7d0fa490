#!/bin/sh
# Stops live runs with a signal: when they're idle, when they're busy, and when the log is stalled.
set -eu

fail() { echo "$1, but the log ends: $(tail -n 8 log)"; exit 1; }

wait_for_log() {
  for _ in $(seq 400); do
    if grep -qF -- "$1" log; then return; fi
    sleep 0.05
  done
  fail "expected '$1'"
}

cat > plant.json <<END
{"reserve_grams": 500, "period_seconds": 60, "capacity_grams": 1000000000, "skids": [
  {"name": "north", "band": {"floor": 37.5, "ceiling": 39}, "max_draw_grams": 900},
  {"name": "south", "band": {"floor": 37, "ceiling": 37.6}, "max_draw_grams": 400}
]}
END
header=flow,methane,carbon_dioxide,nitrogen,oxygen
reading=600,96,2,1.5,0.5

# Starts a run whose log goes to $1. timeout passes signals on, and undoes the shell's ignoring of
# Ctrl-C after &. It ends as the program did.
start() {
  rm -f north.csv south.csv dockets
  mkfifo north.csv south.csv dockets
  : > log
  timeout --foreground -s KILL 60 "$PROGRAM" plant.json north.csv south.csv --tank 1000 --no-times \
    --deliveries dockets > "$1" &
  controller=$!
  trap 'kill "$controller"' EXIT
}

expect_exit() {
  code=0
  wait "$controller" || code=$?
  trap - EXIT
  [ "$code" = "$1" ] || fail "expected exit code $1, and not $code"
}

# Each writer ends when the program does.
flood() {
  { echo "$header"; yes "$reading"; } > north.csv 2> /dev/null &
  { echo "$header"; yes "$reading"; } > south.csv 2> /dev/null &
  seq 100000000 | sed 's/$/,500/' > dockets 2> /dev/null &
}

# Adds up the log, and compares that with its last five entries.
check_totals() {
  expected=$(awk '
    $4 == "accepted" { delivered += $6 }
    $4 == "granted" { grams[$1] += $5; grants[$1]++; granted += $5 }
    $4 == "refused:" { refusals[$1]++ }
    function total(skid) {
      printf "total %s: %d g, grants %d, refusals %d\n", skid, grams[skid], grants[skid], refusals[skid]
    }
    END {
      print "stopping: on a signal"
      total("north")
      total("south")
      printf "total: 1000 g at the start, %d g delivered, %d g granted\n", delivered, granted
      printf "end: %d g in the tank\n", 1000 + delivered - granted
    }' log)
  [ "$(tail -n 5 log)" = "$expected" ] || fail "expected $expected"
  if grep -q ': stopped' log; then fail "expected no skid to say that it had stopped"; fi
}

# North and the deliveries are in the middle of a line, and nobody has opened south's feed.
for signal in INT:130 TERM:143; do
  start log
  exec 3> north.csv 4> dockets
  printf '%s\n%s\n600,96,2,1.5,0' "$header" "$reading" >&3
  wait_for_log 'north line 2: granted'
  printf 'D-7,5000\nD-8,50' >&4
  wait_for_log 'deliveries line 1: accepted'
  kill -s "${signal%:*}" "$controller"
  expect_exit "${signal#*:}"
  exec 3>&- 4>&-
  check_totals
  [ "$(wc -l < log)" -eq 8 ] || fail "expected no answer to a partial line"
done

start log
flood
for source in north south deliveries; do wait_for_log "$source line 100:"; done
kill "$controller"
expect_exit 143
wait
check_totals

# The log's reader stalls, and comes back a while after the signal.
mkfifo slow_log
start slow_log
exec 5< slow_log
flood
sleep 1
kill "$controller"
sleep 3
cat <&5 > log
expect_exit 143
wait
check_totals

# It never comes back.
start slow_log
flood
sleep 1
signaled=$(date +%s)
kill "$controller"
expect_exit 143
[ $(($(date +%s) - signaled)) -lt 10 ] || fail "expected it to end within 10 s"
wait
