# enrich

Runs a landfill gas plant's upgrading skids at once, each as its own task. For each reading of its
gas, a skid works out how much propane brings the blend into its heating-value band, and asks one
shared tank for that. Tankers can refill the tank meanwhile. Every grant, delivery and refusal goes to
the log on standard output.

    stet build
    tmp/main example/plant.json example/*.csv --tank 1200

It prints this, with the time in UTC before each line, though the two skids may go in another order:

    start: 1200 g in the tank, with a reserve of 500 g
    north line 2: granted 431 g: 36.195 to 37.500 MJ/m3 (CH4 93.83%, C3H8 2.26%, CO2 1.95%, N2 1.47%, O2 0.49%), leaving 769 g in the tank
    south line 2: granted 0 g: the gas is already in band at 37.176 MJ/m3
    north line 3: refused: needs 420 g, but the tank has 269 g above its reserve
    south line 3: refused: needs 661 g, which is over the skid's maximum draw
    north: stopped: its feed has ended
    south: stopped: its feed has ended
    total north: 431 g, grants 1, refusals 1
    total south: 0 g, grants 1, refusals 1
    total: 1200 g at the start, 0 g delivered, 431 g granted
    end: 769 g in the tank

`--no-times` leaves the times off.

## What it reads
- **The plant** is a JSON file such as [example/plant.json](example/plant.json). It has the tank's
  reserve, the seconds of gas that each reading stands for, and each skid's band in MJ/m3 and maximum
  draw for one reading. It may also have the tank's `capacity_grams`, and `low_grams`. A start at or
  below that, or a grant that takes the tank down to it, is followed by a warning in the log. Each skid
  may have a [`margin`](#aiming-above-the-floor).
- **A feed** for each skid is called NAME.csv, like [example/north.csv](example/north.csv). It has
  that header, and then a reading on each line: the flow in m3/h, and the gas in percent by volume.
  The last line needs its newline too, or it's refused as possibly cut short.
  For live readings, make it a named pipe, keep that open, and send each line in one write. A silent
  feed holds up no other skid.
- **`--tank`** is the grams in the tank at the start. Nothing is saved, so give it afresh each run.
- **`--deliveries PATH`** needs a capacity, and has `DOCKET,GRAMS` on each line. A delivery goes in whole
  if there's room and its docket hasn't been accepted in this run. A plain file is answered before any
  skid starts. A named pipe is answered as lines arrive, so `echo D-7,5000 > PATH` works at any time.

It ends when every feed has. It exits with 0 even if requests or deliveries were refused, with 1 if a
feed, a reading or a delivery was unusable, with 2 if a setting was wrong and nothing ran, and with 3 if
the log couldn't be written, as when its disk is full or its reader has gone. At Ctrl-C or SIGTERM it
stops, logs its totals and ends by that signal, within 10 s even if nobody is reading the log.
[NOTES.md](NOTES.md) has the units, the limits and the open questions.

## Aiming above the floor
A grant takes lean gas only just to its floor, so a small error in a meter can leave it under. To allow
for that, give the skid a `margin` in MJ/m3, and leave its floor as the contract has it:

    {"name": "north", "band": {"floor": 37.5, "ceiling": 39}, "margin": 0.2, "max_draw_grams": 900}

When this skid blends in propane, it aims for 37.7, with the fewest whole grams that get there. A minute
of 96% methane at 600 m3/h then gets 499 g and lands at 37.700, where it got 431 g and 37.500. A margin
is a number, zero or more, with up to 3 decimal places and no quotes. Leaving it out means zero.

- Gas that's already in its band gets no propane, even if it's short of the margin.
- If the ceiling, the maximum draw or the tank's reserve is in the way, the skid gets the most that they
  allow, so long as that reaches its floor. The entry is an ordinary grant, and shows where it landed.
- A margin as wide as the band takes the blend right up to its ceiling, where a meter's error can put it
  over. So keep it well inside the band.
- A reading is refused only if it can't reach its band, and the grams that the entry says it needs are
  those for the floor.

## How sure it is
**Proved of each request,** in exact arithmetic, for every valid reading and setting:
- A skid that gets a grant lands inside its band, as computed from the granted amount.
- A skid never asks for more than its maximum, and asks for zero if its gas already meets its band.
- No grant is larger than the fewest whole grams that reach the floor plus the margin. With no margin,
  it's exactly the fewest that land in the band.
- A grant for lean gas reaches the floor plus the margin, unless every larger amount would pass the
  ceiling, the maximum or what the tank can spare.
- A grant takes exactly its amount from the tank, once, and a refusal takes nothing.
- A valid reading is refused only if no amount within the maximum lands in the band, or the tank
  can't spare that amount.
- The reason for that refusal is true, and so are the grams that it needs, the grams that the tank can
  spare and the level that a grant leaves. Putting them into words is only tested.

**Proved of the tank,** after any series of deliveries and grants:
- Its level is exactly the start, plus what was delivered, less what was granted. It's never above the
  capacity, and once any propane has been granted, it's never below the reserve.
- A delivery goes in whole, or changes nothing. It's refused only if its docket was accepted or there's
  no room, and the line or the room that the refusal gives is true.
- No docket is accepted twice, in any mix of upper and lower case.

**Proved of the whole program,** from the settings, readings and deliveries as they were parsed:
- The tank starts with the operator's level, reserve and capacity. Propane leaves it only by a skid's
  request, and comes in only by a delivery's line.
- A skid reads the feed that has its name. Each reading is dosed with that skid's band, margin and
  maximum, and the plant's period. That every skid runs, and answers each of its lines just once, is
  only tested.
- A request or a delivery and the write of its entry are made in one turn at a lock, and the entry
  describes its outcome. That the lock admits one task at a time, which keeps the log in order and stops
  grants and deliveries while its reader is stalled, is only tested.
- A grant has a warning after it, in the same turn, just when it takes the level from above the low mark
  to at or below it. The warning at the start is only tested.
- A line that a skid answers is counted once in that skid's total, as a grant of its grams or as a
  refusal. Printing the totals is only tested.
- A failed write marks the log as lost for good, and each turn that makes a request, a delivery or a
  write first finds that it isn't marked.
- A line that's marked as unfinished or too long is never taken as a reading or a delivery, and no more
  than 4,096 bytes of either are asked for at once. Finding where lines end is only tested.

**Checked on every withdrawal:** that the tank can spare it, so no grant takes it below its reserve.
A skid looks at the tank and withdraws in one atomic step, so that this check never stops the program.

**Only tested:**
- Requests and deliveries that race are answered as if made one at a time, and skids with a backlog take
  turns.
- Parsing the command line, the plant, the feeds and the deliveries, and the exit codes. A feed that's cut
  at any byte gets only the grants of its whole lines.
- Each line of the deliveries is answered once, also from a real pipe whose writers race, leave in the
  middle of a line or never pause.
- The log's wording, heating values and compositions. Whole logs are compared with a separate model,
  under generated settings, readings and deliveries.
- A whole run whose log stalls or fails, at each of its entries, and on a real pipe.
- Stopping at a signal, with totals that agree with the log. That's tried during each entry of a run, and
  with real signals when the program is idle, busy or stalled.

The heating values and propane's density are taken as given.
