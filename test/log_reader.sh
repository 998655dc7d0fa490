#!/bin/sh
# Sends the log down a real pipe, whose reader stalls, and in a second run goes away.
. "$(dirname "$0")/helpers.sh"

# Each reading needs 216 g in the north skid, and 132 g in the south one.
period_seconds=30
write_plant north south
mkfifo north.csv south.csv log_pipe
exec 3<> north.csv 4<> south.csv

start log_pipe plant.json north.csv south.csv --tank 100000
exec 5< log_pipe
read -r _start <&5

# Fill the pipe to the last byte, so that the first grant's entry has to wait.
if dd if=/dev/zero of=log_pipe bs=1 oflag=nonblock 2> /dev/null; then
  fail "the pipe never filled"
fi
print_feed 50 >&3
print_feed 50 >&4
sleep 2
resumed=$(date -u +%Y-%m-%dT%H:%M:%S)
grep -a -m 100 ' line ' <&5 | tr -d '\0' > answers
exec 3>&- 4>&-
expect_exit 0

# An entry has the time of its grant, so only the first can be from before the reader resumed.
awk -v resumed="$resumed" '
function fail(why) { print why ": " $0; failed = 1; exit 1 }
BEGIN { level = 100000 }
NR > 1 && $1 < resumed { fail("granted during the stall") }
{ level -= $2 == "north" ? 216 : 132 }
$5 != "granted" || $(NF - 4) != level { fail("out of order") }
END { if (!failed && level != 100000 - 50 * (216 + 132)) fail("some grants are missing") }
' answers
exec 5<&-

# The program has to end by itself, though north's feed stays open and nobody has opened south's.
exec 3<> north.csv
start log_pipe plant.json north.csv south.csv --tank 100000
exec 5< log_pipe
print_feed 2 >&3
grep -q 'north line 3: granted' <&5
exec 5<&-
echo "$reading" >&3
expect_exit 3
[ "$(cat err)" = "enrich: stopped, because the log can't be written" ] || fail "expected the reason"
