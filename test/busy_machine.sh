#!/bin/sh
# Ends the only feed while deliveries are still in their pipe, and starves the program of time. The
# cases run side by side, each in its own folder.
. "$(dirname "$0")/helpers.sh"

# Leaves the program paused, with the feed open on 3 and the deliveries on 4.
start_paused() {
  write_plant north
  mkfifo north.csv dockets
  start log plant.json north.csv --tank 400 --no-times --deliveries dockets
  exec 3> north.csv 4> dockets
  echo "$header" >&3
  pause
}

# Lets the program run for only a moment at a time, with $1 seconds between, and then to its end.
# It signals directly, since pause and resume take a moment themselves.
starve() {
  program=$(cat pid)
  for _ in $(seq 20); do
    kill -s CONT "$program" 2> /dev/null || break
    sleep 0.0002
    kill -s STOP "$program" 2> /dev/null || break
    sleep "$1"
  done
  kill -s CONT "$program" 2> /dev/null || true
  wait_for_exit
}

# Checks that deliveries 1 to $1, of 1 g each, were accepted in order and counted.
expect_accepted() {
  accepted=$(awk '$4 == "accepted" && $5 + 0 == n + 1 { n++ } END { print n + 0 }' log)
  [ "$accepted" = "$1" ] || fail "expected $1 to be accepted, and not $accepted"
  grep -q "^total: 400 g at the start, $1 g delivered" log || fail "expected them in the total"
}

burst() {
  start_paused
  seq -f %g,1 9000 >&4
  exec 4>&- 3>&-
  starve 0.15
  expect_accepted 9000
  expect_exit 0
}

# Only Linux can enlarge a pipe. Elsewhere a case that needs it sends no whole line.
enlarge() { perl -e 'fcntl(STDOUT, 1031, 0 + shift) or exit 1' "$1" >&4 2> /dev/null; }

# However much of a pipe is filled, and whatever its writer does next, every whole line is answered.
backlog() {
  kilobytes=$1 quarters=$2 writer=$3
  start_paused
  count=$((kilobytes * 16 * quarters))
  if [ "$kilobytes" -gt 64 ] && ! enlarge $((kilobytes * 1024)); then count=0; fi
  case $writer in *_mid_line) count=$((count > 0 ? count - 1 : 0)) ;; esac
  seq -f %013.0f,1 "$count" >&4
  case $writer in *_mid_line) printf D-0,1 >&4 ;; esac
  case $writer in leaves*) exec 4>&- ;; esac
  exec 3>&-
  starve 0.15
  expect_accepted "$count"

  # Part of a line is refused only if its writer has gone.
  if [ "$writer" = leaves_mid_line ]; then expected=1; else expected=0; fi
  [ "$(grep -c '^deliveries' log)" = $((count + expected)) ] || fail "expected no other answer"
  expect_exit "$expected"
}

# A writer that goes on for ever hides nothing that was sent before it, and the run still ends.
endless() {
  start_paused
  enlarge $(($1 * 1024)) || true
  seq -f %g,1 5000 >&4
  case $2 in
    flood) yes 1,1 ;;
    trickle) while echo 1,1; do :; done ;;
  esac >&4 2> /dev/null 3>&- &
  exec 3>&- 4>&-
  starve 0.15
  wait
  expect_accepted 5000
  expect_exit 0
}

for try in 1 2 3 4; do run_case burst "$try"; done
for kilobytes in 64 1024; do
  for quarters in 1 4; do
    for writer in leaves stays leaves_mid_line stays_mid_line; do
      run_case backlog "$kilobytes" "$quarters" "$writer"
    done
  done
  for writer in flood trickle; do run_case endless "$kilobytes" "$writer"; done
done

wait_for_cases
