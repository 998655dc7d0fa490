# enrich

A landfill gas plant upgrades its gas in several units, called skids. Each skid blends in propane from one
shared tank, so that its gas reaches the band of heating values that the pipeline takes. `enrich` runs all
the skids at once. For each reading of a skid's gas, it works out how much propane is needed, and either
grants that from the tank or says why it can't. Tankers can refill the tank meanwhile. Every grant, delivery
and refusal goes to the log on standard output.

## A first run
Run `stet build` in this folder, which writes the program to tmp/main. This command then answers two files
of readings, with 1,200 g of propane in the tank:

```sh
tmp/main example/plant.json example/*.csv --tank 1200 --no-times
```

It prints this log, though the two skids may go in another order. Without `--no-times`, each line begins
with the time in UTC.

```text
start: 1200 g in the tank, with a reserve of 500 g
north line 2: granted 431 g: 36.195 to 37.500 MJ/m3 (CH4 93.83%, C3H8 2.26%, CO2 1.95%, N2 1.47%, O2 0.49%), leaving 769 g in the tank
south line 2: granted 0 g: the gas is already in band at 37.176 MJ/m3
north line 3: refused: needs 420 g, but the tank has 269 g above its reserve
south line 3: refused: needs 661 g, which is over the skid's maximum draw
north: stopped: its feed has ended
south: stopped: its feed has ended
total north: 431 g, grants 1, refusals 1
total south: 0 g, grants 1, refusals 1
total: 1200 g at the start, 0 g delivered, 431 g granted
end: 769 g in the tank
```

## Running a live plant
In a live plant, each skid's readings come down a named pipe, and so do the deliveries. Whatever sends a
skid's readings has to keep its pipe open. A tanker can open the deliveries pipe, send a line and leave at
any time. Both have to send each line in one write.

In this run, the north skid is refused, a tanker comes, and the next reading is granted. The south skid
stays silent, which holds up nobody. Then the operator stops the plant.

```sh
mkfifo tmp/north.csv tmp/south.csv tmp/dockets
tmp/main example/plant.json tmp/north.csv tmp/south.csv --tank 800 --deliveries tmp/dockets --no-times &
exec 3> tmp/north.csv
echo flow,methane,carbon_dioxide,nitrogen,oxygen >&3
echo 600,96,2,1.5,0.5 >&3; sleep 1
echo D-7,5000 > tmp/dockets; sleep 1
echo 600,96,2,1.5,0.5 >&3; sleep 1
kill $!; wait $!
exec 3>&-; rm tmp/north.csv tmp/south.csv tmp/dockets
```

```text
start: 800 g in the tank, with a reserve of 500 g
north line 2: refused: needs 431 g, but the tank has 300 g above its reserve
deliveries line 1: accepted D-7: 5000 g, making 5800 g in the tank
north line 3: granted 431 g: 36.195 to 37.500 MJ/m3 (CH4 93.83%, C3H8 2.26%, CO2 1.95%, N2 1.47%, O2 0.49%), leaving 5369 g in the tank
stopping: on a signal
total north: 431 g, grants 1, refusals 1
total south: 0 g, grants 0, refusals 0
total: 800 g at the start, 5000 g delivered, 431 g granted
end: 5369 g in the tank
```

## How a run ends
At Ctrl-C or SIGTERM, the program stops, logs its totals and ends by that signal. It ends within 10 s even
if nobody is reading the log. Otherwise it ends when every feed has, and it has answered the deliveries
that were sent by then, however slow the machine is.

| Exit code | What it means |
|-|-|
| 0 | All the input was usable, even if some requests or deliveries were refused. |
| 1 | A feed, a reading or a delivery was unusable, or its input stopped. The log says which. |
| 2 | A setting was wrong, and nothing ran. |
| 3 | The log couldn't be written, as when its disk is full or its reader has gone. |

## What to watch for
- Nothing is saved between runs. Give `--tank` afresh each time, and don't send an old docket again, since
  a new run would accept it.
- A restarted run needs a live feed's header again. If the writer just carries on with its readings, that
  skid stops.
- Ctrl-C on `tmp/main ... | tee log` ends `tee` too, and loses the totals. Use `tee -i` to keep them.
- A second run on the same pipes takes some of the first one's input, and neither log says so.
- A reading can overtake a delivery that was sent just before it, and be refused for want of that propane.
- A `low_grams` below the reserve never warns of a grant, since no grant takes the tank that low.
- If you add each run to the end of one log, and the last entry there was cut short, `start:` joins its line.

## What it reads
- **The plant** is a JSON file such as [example/plant.json](example/plant.json). It has the tank's
  reserve, the seconds of gas that each reading stands for, and each skid's band in MJ/m3 and maximum
  draw for one reading. It may also have the tank's `capacity_grams`, and a low mark called `low_grams`.
  The log warns of a start at or below that mark, and of a grant that takes the tank from above the mark
  to at or below it. Each skid may have a [`margin`](#aiming-above-the-floor).
- **A feed** for each skid is a plain file or a named pipe called NAME.csv, like
  [example/north.csv](example/north.csv). It has that header, and then a reading on each line: the flow in
  m3/h, and the gas in percent by volume. The last line needs its newline too. Skids whose feeds are plain
  files take turns from their first reading, however slow the disk is, and don't wait for a pipe or for a
  skid that has ended or stopped.
- **`--tank`** is the grams in the tank at the start.
- **`--deliveries PATH`** needs the plant to have a capacity. Each line is `DOCKET,GRAMS`, where the docket
  is the delivery's own name, in letters, digits and -. A delivery goes in whole if there's room and its
  docket hasn't been accepted in this run. A plain file is answered in full before any skid starts, and a
  named pipe is answered as its lines arrive.

Giving `--tank` or `--deliveries` twice is an error, even with the same value. [NOTES.md](NOTES.md) has the
units, the limits and the other rules.

## Aiming above the floor
A grant takes lean gas only just to its floor, so a small error in a meter can leave it under. To allow
for that, give the skid a `margin` in MJ/m3, and leave its floor as the contract has it:

    {"name": "north", "band": {"floor": 37.5, "ceiling": 39}, "margin": 0.2, "max_draw_grams": 900}

When this skid blends in propane, it aims for 37.7, with the fewest whole grams that get there. A minute
of 96% methane at 600 m3/h then gets 499 g and lands at 37.700, where it got 431 g and 37.500. A margin
is a number, zero or more, with up to 3 decimal places and no quotes. Leaving it out means zero.

- Gas that's already in its band gets no propane, even if it's short of the margin.
- If the ceiling, the maximum draw or the tank's reserve is in the way, the skid gets the most that they
  allow, so long as that reaches its floor. The entry is an ordinary grant, and shows where it landed.
- One skid's margin can take propane that another needed for its floor. If two each need 431 g and the
  tank can spare 900 g, a margin of 0.2 gives the first 499 g, and the second is refused.
- A margin as wide as the band takes the blend right up to its ceiling, where a meter's error can put it
  over. So keep it well inside the band.
- A reading is refused only if it can't reach its band, and the grams that the entry says it needs are
  those for the floor.

## If a pipe or a file changes during a run
If a pipe is removed or replaced while it's waiting for a writer, the log says `stopped:` and why, for that
skid or the deliveries. It does so within 2 s, or before the totals if the feeds end sooner. Lines that were
already sent are answered, and the rest of the plant goes on. A writer that has begun is heard to its end.

A plain file is answered as it was when it was opened. Adding to its end, or renaming another over it,
changes nothing. If a part that's still to be read is overwritten or cut off, the log says `stopped:` and
why, for that skid or the deliveries. That's found by comparing a 64-bit checksum of each 64 KB with one
taken at the start, which has these limits:
- An overwrite of what has already been read, which may be up to 64 KB ahead of the log, isn't reported.
  The old lines are answered, and the new ones aren't.
- If a file is half overwritten when it's opened, and its writer stays paused, it's taken as it stands,
  even if a line is part old and part new. To be safe, write a new file and rename it.
- If a file is overwritten with a longer one just as it's opened, the new one is read as far as the old
  one went. A line that's cut there is refused.
- A change that's made on purpose to keep the checksum is missed.

## How sure it is
What's proved holds for every input, and what's only tested has held for the inputs that were tried. The
proofs start from the settings, readings and deliveries as they were parsed, and end at the figures that
are handed to the log. Reading the input, numbering its lines and wording the log are only tested.

**Proved of each request,** in exact arithmetic, for every valid reading and setting:
- A skid that gets a grant lands inside its band, as computed from the granted amount.
- A skid never asks for more than its maximum, and asks for zero if its gas already meets its band.
- No grant is larger than the fewest whole grams that reach the floor plus the margin. With no margin,
  it's exactly the fewest that land in the band.
- A grant for lean gas reaches the floor plus the margin, unless any more propane would pass the
  ceiling, the maximum or what the tank can spare.
- A grant takes exactly its amount from the tank, once, and a refusal takes nothing.
- A reading is refused only if no amount within the maximum lands in the band, or the tank can't spare
  any that does.
- A refusal's reason and grams are true, and so is the level that a grant is said to leave.

**Proved of the tank,** after any series of deliveries and grants in one run:
- Its level is exactly the start, plus what was delivered, less what was granted. It's never above the
  capacity.
- A delivery goes in whole, or changes nothing. It's refused only if its docket was already accepted or
  there's no room, and the room that the refusal gives is true.
- No docket is accepted twice, in any mix of upper and lower case. A new run remembers none.

**Proved of the whole program:**
- The tank starts with the operator's level, reserve and capacity. Propane leaves it only by a skid's
  request, and comes in only by a delivery.
- A skid reads the feed that has its name. Each reading is dosed with that skid's band, margin and
  maximum, and the plant's period. That every skid runs, and answers each of its lines just once, is
  only tested.
- Each request or delivery is made and logged while its task holds the log's one permit. That only one
  task holds it at a time is only tested. It's what keeps the log in order, and holds everything up while
  its reader is stalled.
- A grant is followed by a warning just when it takes the level from above the low mark to at or below
  it. That the mark used is the plant's `low_grams` is only tested, and so is the warning at the start.
- Each line that a skid answers is counted once in that skid's total, as a grant of its grams or as a
  refusal.
- Once a write to the log has failed, no task that later takes the permit grants, delivers or logs anything.
- A line that's found to be unfinished or too long is never taken as a reading or a delivery. The program
  waits for at most 4,096 bytes of a line, and reads at most 64 KB of a plain file at a time. Finding where
  lines end is only tested.

**Checked on every grant:** that the tank can spare it, so no grant takes the tank below its reserve.
A skid looks at the tank and draws from it in one step, so that this check never stops the program.

**Only tested:**
- Requests and deliveries that race are answered as if made one at a time, and skids with a backlog take
  turns. For plain files, that's tried under generated delays of the disk.
- The command line, the plant, the feeds and the deliveries are parsed rightly, and the exit codes are as
  above. A feed that's cut at any byte gets only the grants of its whole lines.
- A plain file that's overwritten, added to or replaced during a run is answered as it was, or stops.
- Each line of the deliveries is answered once, also from a real pipe whose writers race, leave in the
  middle of a line or never pause, and from a full one when the program is starved of time.
- A real pipe that's removed or replaced is reported in time, and loses nothing that was sent.
- The log's wording, heating values and compositions are right. Whole logs are compared with a separate
  model, under generated settings, readings and deliveries.
- A run waits while its log is stalled, and stops if that fails. That's tried at each of a run's entries,
  and on a real pipe.
- A run stops at a signal, with totals that agree with the log. That's tried during each entry of a run,
  and with real signals when the program is idle, busy or stalled.

The heating values and propane's density are taken as given.

## Finding your way in the code
src/main.stet reads the command line, and src/controller.stet runs the plant. Each skid's loop is in
src/skid_task.stet, and that of the deliveries is in src/intake.stet. Both take their lines from
src/lines.stet, which reads a plain file by src/snapshot.stet and a pipe by src/pipe.stet. src/dosing.stet
works out the grams, and src/tank.stet keeps the books.

A module's tests are beside it, and whole runs on a simulated machine are in src/runs/. That machine has no
pipes or real signals, so the scripts in test/ try those on the built program. They also run the two examples
above. To check a change, run `stet prove --thorough` and then `stet test --thorough --scripts`.
