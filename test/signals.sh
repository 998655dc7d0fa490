#!/bin/sh
# Stops live runs with a signal: when they're idle, when they're busy, and when the log is stalled.
. "$(dirname "$0")/helpers.sh"

write_plant north south

# Starts a run on new pipes, whose log goes to $1.
start_on_pipes() {
  make_pipes north.csv south.csv dockets
  start "$1" plant.json north.csv south.csv --tank 1000 --no-times --deliveries dockets
}

# Each writer ends when the program does.
flood() {
  { echo "$header"; yes "$reading"; } > north.csv 2> /dev/null &
  { echo "$header"; yes "$reading"; } > south.csv 2> /dev/null &
  seq 100000000 | sed 's/$/,500/' > dockets 2> /dev/null &
}

# Adds up the log, and compares that with its last five entries.
check_totals() {
  expected=$(awk '
    $4 == "accepted" { delivered += $6 }
    $4 == "granted" { grams[$1] += $5; grants[$1]++; granted += $5 }
    $4 == "refused:" { refusals[$1]++ }
    function total(skid) {
      printf "total %s: %d g, grants %d, refusals %d\n", skid, grams[skid], grants[skid], refusals[skid]
    }
    END {
      print "stopping: on a signal"
      total("north")
      total("south")
      printf "total: 1000 g at the start, %d g delivered, %d g granted\n", delivered, granted
      printf "end: %d g in the tank\n", 1000 + delivered - granted
    }' log)
  [ "$(tail -n 5 log)" = "$expected" ] || fail "expected $expected"
  if grep -q ': stopped' log; then fail "expected no skid to say that it had stopped"; fi
}

# North and the deliveries are in the middle of a line, and nobody has opened south's feed.
for signal in INT:130 TERM:143; do
  start_on_pipes log
  exec 3> north.csv 4> dockets
  printf '%s\n%s\n600,96,2,1.5,0' "$header" "$reading" >&3
  wait_for_log 'north line 2: granted'
  printf 'D-7,5000\nD-8,50' >&4
  wait_for_log 'deliveries line 1: accepted'
  kill -s "${signal%:*}" "$controller"
  expect_exit "${signal#*:}"
  exec 3>&- 4>&-
  check_totals
  [ "$(wc -l < log)" -eq 8 ] || fail "expected no answer to a partial line"
done

start_on_pipes log
flood
for name in north south deliveries; do wait_for_log "$name line 100:"; done
kill "$controller"
expect_exit 143
wait
check_totals

# The log's reader stalls, and comes back a while after the signal.
mkfifo slow_log
start_on_pipes slow_log
exec 5< slow_log
flood
sleep 1
kill "$controller"
sleep 3
cat <&5 > log
expect_exit 143
wait
check_totals

# It never comes back.
start_on_pipes slow_log
flood
sleep 1
signaled=$(date +%s)
kill "$controller"
expect_exit 143
[ $(($(date +%s) - signaled)) -lt 10 ] || fail "expected it to end within 10 s"
wait
