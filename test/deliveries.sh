#!/bin/sh
# Sends deliveries down a named pipe while a skid runs, from writers that come and go, and
# last from a long plain file.
. "$(dirname "$0")/helpers.sh"

write_plant north

# Leaves the deliveries waiting for a writer, and the skid's feed open on 3.
start_on_pipes() {
  make_pipes north.csv dockets
  start log plant.json north.csv --tank 400 --no-times --deliveries dockets
  exec 3<> north.csv
  echo "$header" >&3
  wait_for_log start:
}

send_reading() { echo "$reading" >&3; }
end_feed() { exec 3>&-; }

# A silent pipe holds up no skid, and a delivery is there for the next request.
start_on_pipes
send_reading
wait_for_log 'north line 2: refused: needs 431 g, but the tank has 0 g above its reserve'
echo D-7,5000 > dockets
wait_for_log 'deliveries line 1: accepted D-7: 5000 g, making 5400 g in the tank'
send_reading
wait_for_log 'north line 3: granted 431 g'

# A writer that leaves in the middle of a line doesn't spoil the next one's.
: > dockets
printf '\nD-8,50' > dockets
wait_for_log 'deliveries line 3: refused: bad delivery: the line has no newline'
echo d-7,1 > dockets
wait_for_log 'deliveries line 4: refused: d-7 was accepted at line 1'

# A writer that stays, in the middle of a line, doesn't keep the run from ending.
exec 4> dockets
printf 'D-8,' >&4
send_reading
wait_for_log 'north line 4: granted 431 g'
printf '60\nD-9,7' >&4
wait_for_log 'deliveries line 5: accepted D-8: 60 g'
end_feed
expect_exit 1
exec 4>&-
[ "$(tail -n 4 log)" = "north: stopped: its feed has ended
total north: 862 g, grants 2, refusals 1
total: 400 g at the start, 5060 g delivered, 862 g granted
end: 4598 g in the tank" ] || fail "expected the totals"

# Three writers race to send the same dockets, opening the pipe for each. Then comes more than the
# pipe holds, and the feed ends while that's still waiting.
start_on_pipes
writers=
for docket in d D d; do
  for i in $(seq 1000); do echo "$docket-$i,$i" > dockets; done &
  writers="$writers $!"
done
for _ in $(seq 500); do send_reading; done
for writer in $writers; do wait "$writer"; done
seq 20000 | sed 's/$/,1/' > dockets
end_feed
expect_exit 0
awk '
function fail(why) { print why ": " $0; failed = 1; exit 1 }
BEGIN { level = 400 }
$1 == "deliveries" && $3 != ++lines ":" { fail("out of order") }
$4 == "accepted" { level += $6; if (accepted[tolower($5)]++) fail("accepted twice") }
$4 == "granted" { level -= $5 }
/ g in the tank$/ && $(NF - 4) != level { fail("the wrong level") }
END { if (!failed && lines != 23000) fail("some deliveries have no answer") }
' log
expect_log 'total: 400 g at the start, 520500 g delivered'

# A writer that never pauses holds up no skid either, whatever it sends.
for flood in 'yes D-1,1' 'yes ""' 'cat /dev/zero'; do
  start_on_pipes
  sh -c "exec $flood" > dockets 2> /dev/null 3>&- &
  writer=$!
  sleep 0.1
  send_reading
  wait_for_log 'north line 2:'
  end_feed
  if [ "$flood" = 'cat /dev/zero' ]; then expect_exit 1; else expect_exit 0; fi
  wait "$writer" || true
done

# A delivery whose entry is lost ends the run, though the skid's feed stays open.
make_pipes north.csv dockets short_log
start short_log plant.json north.csv --tank 400 --deliveries dockets
head -n 1 short_log > log
echo D-7,5000 > dockets
expect_exit 3

# A long plain file is answered in full before the skid starts. Every other line is a repeat.
rm north.csv dockets
print_feed 1 > north.csv
awk 'BEGIN { for (i = 0; i < 200000; i++) print "D-" i ",4\nd-" i ",4" }' > dockets
start log plant.json north.csv --tank 400 --no-times --deliveries dockets
expect_exit 0
[ "$(sed -n 400001p log)" = 'deliveries line 400000: refused: d-199999 was accepted at line 399999' ] \
  || fail "expected every delivery to be answered first"
expect_log 'total: 400 g at the start, 800000 g delivered, 431 g granted'
