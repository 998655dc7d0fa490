#!/bin/sh
# Removes or replaces a pipe during a run. The cases run side by side, each in its own folder.
set -eu

header=flow,methane,carbon_dioxide,nitrogen,oxygen
reading=600,96,2,1.5,0.5

fail() { echo "$(basename "$PWD"): $1, but the log is: $(cat log)"; exit 1; }

has() { grep -qF -- "$1" log; }

wait_for_log() {
  for _ in $(seq 400); do
    if has "$1"; then return; fi
    sleep 0.05
  done
  fail "expected '$1'"
}

# Leaves north's pipe and the deliveries waiting for a writer, and south's feed open on 3.
start() {
  cat > plant.json <<END
{"reserve_grams": 500, "period_seconds": 60, "capacity_grams": 1000000, "skids": [
  {"name": "north", "band": {"floor": 37.5, "ceiling": 39}, "max_draw_grams": 900},
  {"name": "south", "band": {"floor": 37.5, "ceiling": 39}, "max_draw_grams": 900}
]}
END
  mkfifo north.csv south.csv dockets
  : > log
  timeout -s KILL 40 sh -c 'echo $$ > pid; exec "$@"' sh \
    "$PROGRAM" plant.json north.csv south.csv --tank 9000 --no-times --deliveries dockets > log &
  controller=$!
  trap 'kill -s KILL "$(cat pid)"' EXIT
  exec 3> south.csv
  printf '%s\n%s\n' "$header" "$reading" >&3
  wait_for_log 'south line 2: granted'
}

# Ends south's feed, and sets $code.
finish() {
  exec 3>&-
  code=0
  wait "$controller" || code=$?
  trap - EXIT
}

idle_deliveries_are_removed() {
  start
  echo "$header" > north.csv
  rm dockets
  echo D-7,5000 > dockets
  sleep 2
  has 'deliveries: stopped: "dockets"' || fail "expected the deliveries to stop"
  finish
  [ "$code" = 1 ] || fail "expected exit code 1, and not $code"
}

waiting_feed_is_replaced() {
  start
  rm north.csv
  mkfifo north.csv
  sleep 2
  has 'north: stopped: "north.csv"' || fail "expected north to stop"
  finish
  [ "$code" = 1 ] || fail "expected exit code 1, and not $code"
}

# Takes the pipe $1 away, in the way that $2 names.
take_away() {
  case $2 in
    removed) rm "$1" ;;
    moved) mv "$1" elsewhere ;;
    made_a_file) rm "$1"; echo D-0,1 > "$1" ;;
    made_a_folder) rm "$1"; mkdir "$1" ;;
    made_again) rm "$1"; mkfifo "$1" ;;
    renamed_over) mkfifo other; mv other "$1" ;;
  esac
}

# While the program is paused, it can't read what's sent before the pipe goes.
pause() { kill -s STOP "$(cat pid)"; }
resume() { kill -s CONT "$(cat pid)"; }

# Whatever came before, D-1 is answered if it was sent, and either a new pipe is read or the log
# says that the deliveries have stopped. That takes at most 2 s, and comes before the totals.
deliveries() {
  history=$1 way=$2 delay=$3
  start
  echo "$header" > north.csv
  case $history in
    answered) echo D-1,1 > dockets; wait_for_log 'accepted D-1:' ;;
    unread) pause; echo D-1,1 > dockets ;;
    unread_after_empty) : > dockets; sleep 0.02; pause; echo D-1,1 > dockets ;;
  esac
  take_away dockets "$way"
  if [ -p dockets ]; then exec 4<> dockets; echo D-2,1 >&4; fi
  resume
  sleep "$delay"
  [ "$delay" = 0 ] || has 'accepted D-2:' || has 'deliveries: stopped:' || fail "expected it by now"
  finish
  [ "$history" = unused ] || has 'accepted D-1:' || fail "expected an answer to what was sent"
  if has 'accepted D-2:'; then
    [ "$code" = 0 ] || fail "expected exit code 0, and not $code"
  else
    [ "$(tail -n 5 log | grep -c '^total\|^end')" = 4 ] || fail "expected the totals last"
    [ "$(grep -c '^deliveries: stopped: "dockets": ' log)" = 1 ] || fail "expected them to stop"
    [ "$code" = 1 ] || fail "expected exit code 1, and not $code"
  fi
}

# A skid stops unless its writer came first. Either way the deliveries and the other skid go on.
feed() {
  history=$1 way=$2
  start
  if [ "$history" = unread ]; then pause; printf '%s\n%s\n' "$header" "$reading" > north.csv; fi
  take_away north.csv "$way"
  resume
  sleep 2
  if [ "$history" = unread ]; then
    has 'north line 2: granted' && has 'north: stopped: its feed has ended' || fail "expected a grant"
    expected=0
  else
    has 'north: stopped: "north.csv": ' || fail "expected north to stop"
    expected=1
  fi
  echo D-1,1 > dockets
  echo "$reading" >&3
  finish
  has 'accepted D-1:' && has 'south line 3: granted' || fail "expected the rest to go on"
  [ "$code" = "$expected" ] || fail "expected exit code $expected, and not $code"
}

# Writers that have begun are heard to the end, however long their pipes have been gone. No other
# tanker could reach the deliveries, though, so the log says that before the totals.
writers_stay() {
  start
  exec 4> dockets 5> north.csv
  echo D-1,1 >&4
  echo "$header" >&5
  take_away dockets "$1"
  take_away north.csv "$1"
  sleep 2
  echo D-2,1 >&4
  echo "$reading" >&5
  exec 5>&-
  finish
  has 'accepted D-2:' && has 'north line 2: granted' || fail "expected answers"
  has 'north: stopped: its feed has ended' || fail "expected north to go on to its end"
  has 'deliveries: stopped: "dockets": ' || fail "expected the deliveries to stop"
  [ "$code" = 1 ] || fail "expected exit code 1, and not $code"
}

cases=
run_case() {
  mkdir "$*"
  (cd "$*"; "$@") &
  cases="$cases $!"
}

run_case idle_deliveries_are_removed
run_case waiting_feed_is_replaced
for way in removed moved made_a_file made_a_folder made_again renamed_over; do
  for history in unused answered unread unread_after_empty; do
    for delay in 0 2; do run_case deliveries "$history" "$way" "$delay"; done
  done
  for history in unused unread; do run_case feed "$history" "$way"; done
  run_case writers_stay "$way"
done

status=0
for each in $cases; do wait "$each" || status=1; done
exit "$status"
