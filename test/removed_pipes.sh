#!/bin/sh
# Removes or replaces a pipe during a run. The cases run side by side, each in its own folder.
. "$(dirname "$0")/helpers.sh"

# Leaves north's pipe and the deliveries waiting for a writer, and south's feed open on 3.
start_on_pipes() {
  write_plant north south
  mkfifo north.csv south.csv dockets
  start log plant.json north.csv south.csv --tank 9000 --no-times --deliveries dockets
  exec 3> south.csv
  print_feed 1 >&3
  wait_for_log 'south line 2: granted'
}

# Ends south's feed, and with it the run.
finish() {
  exec 3>&-
  wait_for_exit
}

# Takes the pipe $1 away, in the way that $2 names.
take_away() {
  case $2 in
    removed) rm "$1" ;;
    moved) mv "$1" elsewhere ;;
    made_a_file) rm "$1"; echo D-0,1 > "$1" ;;
    made_a_folder) rm "$1"; mkdir "$1" ;;
    made_again) rm "$1"; mkfifo "$1" ;;
    renamed_over) mkfifo other; mv other "$1" ;;
  esac
}

# Whatever came before, D-1 is answered if it was sent, and either a new pipe is read or the log
# says that the deliveries have stopped. That takes at most 2 s, and comes before the totals. Pausing
# the program keeps it from reading what's sent before the pipe goes.
deliveries() {
  history=$1 way=$2 delay=$3
  start_on_pipes
  echo "$header" > north.csv
  case $history in
    answered) echo D-1,1 > dockets; wait_for_log 'accepted D-1:' ;;
    unread) pause; echo D-1,1 > dockets ;;
    unread_after_empty) : > dockets; sleep 0.02; pause; echo D-1,1 > dockets ;;
  esac
  take_away dockets "$way"
  if [ -p dockets ]; then exec 4<> dockets; echo D-2,1 >&4; fi
  resume
  sleep "$delay"
  [ "$delay" = 0 ] || log_has 'accepted D-2:' || expect_log 'deliveries: stopped:'
  finish
  [ "$history" = unused ] || expect_log 'accepted D-1:'
  if log_has 'accepted D-2:'; then
    expect_exit 0
  else
    [ "$(tail -n 5 log | grep -c '^total\|^end')" = 4 ] || fail "expected the totals last"
    [ "$(grep -c '^deliveries: stopped: "dockets": ' log)" = 1 ] || fail "expected them to stop"
    expect_exit 1
  fi
}

# A skid stops unless its writer came first. Either way the deliveries and the other skid go on.
feed() {
  history=$1 way=$2
  start_on_pipes
  if [ "$history" = unread ]; then pause; print_feed 1 > north.csv; fi
  take_away north.csv "$way"
  resume
  sleep 2
  if [ "$history" = unread ]; then
    expect_log 'north line 2: granted'
    expect_log 'north: stopped: its feed has ended'
    expected=0
  else
    expect_log 'north: stopped: "north.csv": '
    expected=1
  fi
  echo D-1,1 > dockets
  echo "$reading" >&3
  finish
  expect_log 'accepted D-1:'
  expect_log 'south line 3: granted'
  expect_exit "$expected"
}

# Writers that have begun are heard to the end, however long their pipes have been gone. No other
# tanker could reach the deliveries, though, so the log says that before the totals.
writers_stay() {
  start_on_pipes
  exec 4> dockets 5> north.csv
  echo D-1,1 >&4
  echo "$header" >&5
  take_away dockets "$1"
  take_away north.csv "$1"
  sleep 2
  echo D-2,1 >&4
  echo "$reading" >&5
  exec 5>&-
  finish
  expect_log 'accepted D-2:'
  expect_log 'north line 2: granted'
  expect_log 'north: stopped: its feed has ended'
  expect_log 'deliveries: stopped: "dockets": '
  expect_exit 1
}

# If the writer leaves, the log says so at once, and the skid goes on.
writer_leaves() {
  start_on_pipes
  echo "$header" > north.csv
  exec 4> dockets
  take_away dockets removed
  echo D-7,5000 >&4
  exec 4>&-
  wait_for_log 'deliveries: stopped: "dockets": no such file or folder'
  echo "$reading" >&3
  wait_for_log 'south line 3: granted 264 g'
  finish
  expect_log 'end: 13472 g in the tank'
  expect_exit 1
}

run_case writer_leaves
for way in removed moved made_a_file made_a_folder made_again renamed_over; do
  for history in unused answered unread unread_after_empty; do
    for delay in 0 2; do run_case deliveries "$history" "$way" "$delay"; done
  done
  for history in unused unread; do run_case feed "$history" "$way"; done
  run_case writers_stay "$way"
done

wait_for_cases
