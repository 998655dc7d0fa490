#!/bin/sh
# Feeds two skids through named pipes. Each reading has to be answered as it arrives, however long
# the other skid's feed stays silent.
. "$(dirname "$0")/helpers.sh"

write_plant north south
mkdir feeds
mkfifo feeds/north.csv feeds/south.csv
start log plant.json feeds/*.csv --tank 1200
wait_for_log 'start: 1200 g'

# Nobody has opened north's pipe yet.
exec 4<> feeds/south.csv
print_feed 1 >&4
wait_for_log 'south line 2: granted 264 g'

# South is in the middle of a line.
printf '600,96' >&4
exec 3<> feeds/north.csv
print_feed 1 >&3
wait_for_log 'north line 2: granted 431 g'
exec 3>&-
wait_for_log 'north: stopped: its feed has ended'

printf ',2,1.5,0.5\n' >&4
wait_for_log 'south line 3: refused: needs 264 g, but the tank has 5 g above its reserve'

# South's analyzer sends noise with no newline. That's refused before it ends, and south goes on.
head -c 100000000 /dev/zero >&4
wait_for_log 'south line 4: refused: bad reading: the line is longer than 4096 bytes'
printf '\n450,98.6,0.7,0.6,0.1\n' >&4
wait_for_log 'south line 5: granted 0 g'
exec 4>&-

wait_for_log 'end: 505 g in the tank'
expect_exit 1  # for the noise

# Plain files take turns without waiting for a pipe, whether it has no writer or a silent one. One
# of them is dropped from the system's cache, where that can be done.
write_plant north east south west
print_feed 20 | tee feeds/east.csv > feeds/west.csv
{ sync feeds/east.csv && dd if=feeds/east.csv iflag=nocache count=0; } 2> /dev/null || true
exec 4<> feeds/south.csv
echo "$header" >&4
start log plant.json feeds/*.csv --tank 9120
wait_for_log 'east: stopped: its feed has ended'
wait_for_log 'west: stopped: its feed has ended'
echo "$header" > feeds/north.csv
exec 4>&-
wait_for_log 'total east: 4310 g, grants 10, refusals 10'
wait_for_log 'total west: 4310 g, grants 10, refusals 10'
expect_exit 0
