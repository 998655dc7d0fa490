#!/bin/sh
# Feeds two skids through named pipes. Each reading has to be answered as it arrives, however long
# the other skid's feed stays silent.
set -eu

header=flow,methane,carbon_dioxide,nitrogen,oxygen

wait_for_log() {
  for _ in $(seq 200); do
    if grep -qF -- "$1" log; then return; fi
    sleep 0.1
  done
  echo "expected '$1' in the log, but got: $(cat log)"
  exit 1
}

cat > plant.json <<END
{"reserve_grams": 500, "period_seconds": 60, "skids": [
  {"name": "north", "band": {"floor": 37.5, "ceiling": 39}, "max_draw_grams": 900},
  {"name": "south", "band": {"floor": 37, "ceiling": 37.6}, "max_draw_grams": 400}
]}
END
mkdir feeds
mkfifo feeds/north.csv feeds/south.csv
: > log
"$PROGRAM" plant.json feeds/*.csv --tank 1200 > log &
controller=$!
trap 'kill "$controller"' EXIT
wait_for_log 'start: 1200 g'

# Nobody has opened north's pipe yet.
exec 4<> feeds/south.csv
printf '%s\n600,96,2,1.5,0.5\n' "$header" >&4
wait_for_log 'south line 2: granted 264 g'

# South is in the middle of a line.
printf '600,96' >&4
exec 3<> feeds/north.csv
printf '%s\n600,96,2,1.5,0.5\n' "$header" >&3
wait_for_log 'north line 2: granted 431 g'
exec 3>&-
wait_for_log 'north: stopped: its feed has ended'

printf ',2,1.5,0.5\n' >&4
wait_for_log 'south line 3: refused: needs 264 g, but the tank has 5 g above its reserve'

# South's analyzer sends noise with no newline. That's refused before it ends, and south goes on.
head -c 100000000 /dev/zero >&4
wait_for_log 'south line 4: refused: bad reading: the line is longer than 4096 bytes'
printf '\n450,98.6,0.7,0.6,0.1\n' >&4
wait_for_log 'south line 5: granted 0 g'
exec 4>&-

wait_for_log 'end: 505 g in the tank'
trap - EXIT
code=0
wait "$controller" || code=$?
[ "$code" = 1 ] || { echo "expected exit code 1 for the noise, but got $code"; exit 1; }

# Plain files take turns without waiting for a pipe, whether it has no writer or a silent one. One
# of them is dropped from the system's cache, where that can be done.
skid() { echo "{\"name\": \"$1\", \"band\": {\"floor\": 37.5, \"ceiling\": 39}, \"max_draw_grams\": 900}"; }
cat > plant.json <<END
{"reserve_grams": 500, "period_seconds": 60,
 "skids": [$(skid north), $(skid east), $(skid south), $(skid west)]}
END
{ echo "$header"; yes 600,96,2,1.5,0.5 | head -n 20; } | tee feeds/east.csv > feeds/west.csv
{ sync feeds/east.csv && dd if=feeds/east.csv iflag=nocache count=0; } 2> /dev/null || true
exec 4<> feeds/south.csv
echo "$header" >&4
: > log
"$PROGRAM" plant.json feeds/*.csv --tank 9120 > log 4>&- &
controller=$!
trap 'kill "$controller"' EXIT
wait_for_log 'east: stopped: its feed has ended'
wait_for_log 'west: stopped: its feed has ended'
echo "$header" > feeds/north.csv
exec 4>&-
wait_for_log 'total east: 4310 g, grants 10, refusals 10'
wait_for_log 'total west: 4310 g, grants 10, refusals 10'
trap - EXIT
wait "$controller"
