#!/bin/sh
# Sends the log down a real pipe, whose reader stalls, and in a second run goes away.
set -eu

fail() { echo "$1"; exit 1; }

cat > plant.json <<END
{"reserve_grams": 500, "period_seconds": 30, "skids": [
  {"name": "north", "band": {"floor": 37.5, "ceiling": 39}, "max_draw_grams": 900},
  {"name": "south", "band": {"floor": 37, "ceiling": 37.6}, "max_draw_grams": 400}
]}
END
mkfifo north.csv south.csv log
exec 3<> north.csv 4<> south.csv

# Each reading needs 216 g in the north skid, and 132 g in the south one.
feed() {
  echo flow,methane,carbon_dioxide,nitrogen,oxygen
  for _ in $(seq "$1"); do echo 600,96,2,1.5,0.5; done
}

timeout 60 "$PROGRAM" plant.json north.csv south.csv --tank 100000 > log 3>&- 4>&- &
controller=$!
trap 'kill "$controller"' EXIT
exec 5< log
read -r _start <&5

# Fill the pipe to the last byte, so that the first grant's entry has to wait.
if dd if=/dev/zero of=log bs=1 oflag=nonblock 2> /dev/null; then fail "the pipe never filled"; fi
feed 50 >&3
feed 50 >&4
sleep 2
resumed=$(date -u +%Y-%m-%dT%H:%M:%S)
grep -a -m 100 ' line ' <&5 | tr -d '\0' > answers
exec 3>&- 4>&-
trap - EXIT
wait "$controller"

# An entry has the time of its grant, so only the first can be from before the reader resumed.
awk -v resumed="$resumed" '
function fail(why) { print why ": " $0; failed = 1; exit 1 }
BEGIN { level = 100000 }
NR > 1 && $1 < resumed { fail("granted during the stall") }
{ level -= $2 == "north" ? 216 : 132 }
$5 != "granted" || $(NF - 4) != level { fail("out of order") }
END { if (!failed && level != 100000 - 50 * (216 + 132)) fail("some grants are missing") }
' answers
exec 5<&-

# The program has to end by itself, though north's feed stays open and nobody has opened south's.
exec 3<> north.csv
timeout 60 "$PROGRAM" plant.json north.csv south.csv --tank 100000 > log 2> err 3>&- &
controller=$!
trap 'kill "$controller"' EXIT
exec 5< log
feed 2 >&3
grep -q 'north line 3: granted' <&5
exec 5<&-
echo 600,96,2,1.5,0.5 >&3
trap - EXIT
code=0
wait "$controller" || code=$?
[ "$code" = 3 ] || fail "expected exit code 3, but got $code"
[ "$(cat err)" = "enrich: stopped, because the log can't be written" ] || fail "got: $(cat err)"
