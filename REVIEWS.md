# Reviews

## 2027-01-07, at acbd3a9
Two bugs, both in reading input. None was found in the dosing, the margins or the tank's books.

Both examples use this plant.json:

    {"reserve_grams": 500, "period_seconds": 60, "capacity_grams": 10000000, "skids": [
      {"name": "north", "band": {"floor": 37.5, "ceiling": 39}, "max_draw_grams": 900}]}

### Bug 1: if the deliveries pipe is removed while it's idle, deliveries are lost without a word
    mkfifo north.csv dockets
    tmp/main plant.json north.csv --tank 400 --deliveries dockets --no-times &
    exec 3> north.csv; echo flow,methane,carbon_dioxide,nitrogen,oxygen >&3
    sleep 1; rm dockets; echo D-7,5000 > dockets; sleep 3
    echo 600,96,2,1.5,0.5 >&3; exec 3>&-; wait $!

**Right:** `deliveries: stopped:` and why, and exit 1. NOTES.md promises that "if the deliveries can't be
read any more, as when their pipe is removed".

**Seen:** no entry about deliveries at all, and exit 0. The `echo` succeeds, D-7 is never answered, and
north is refused with `needs 431 g, but the tank has 0 g above its reserve`. If the pipe is made again
(`rm dockets; mkfifo dockets`), or another is renamed over it, the `echo` hangs instead, and the log and
exit code still show nothing. A pipe is idle like this between any two `echo`s. test/deliveries.sh only
removes one that a writer has open.

### Bug 2: a feed that's overwritten during a run gets a grant for a reading that nobody wrote
    feed() { echo flow,methane,carbon_dioxide,nitrogen,oxygen; yes $1 | head -n 2000; }
    feed 600,96,2,1.5,0.5 > north.csv
    tmp/main plant.json north.csv --tank 9000000 --no-times | (sleep 2; cat > log) &
    sleep 1; feed 700,97,1,1.5,0.5 > north.csv; wait

**Right:** 431 g for an old line or 358 g for a new one, or else the skid stops and says why, as it does
when its file gets shorter. Those are the amounts that land in the band (rule 3).

**Seen:** `north line 1204: granted 307 g: 36.572 to 37.501 MJ/m3`, no warning, and exit 0. That's the
dose for the old line's flow with the new line's gas. It takes the old reading to 37.130 and the new one
to 37.370, both under the floor. This is the lesser bug: it took a feed of over 20 KB, overwritten in
place while the log's reader was slow. Renaming a new file over the feed is safe.

### For the owner to decide
These are as NOTES.md or README.md describes, but each was tried and could hurt.
- **One skid's margin can cost another its floor.** Two skids each need 431 g, and the tank can spare
  900 g. With no margins both are granted. Give the first a margin of 0.2, and it takes 499 g and the
  second is refused. This bears on the open question in NOTES.md.
- **Gas that's only just in band gets no margin.** At 37.500, with a margin of 0.2, it gets 0 g, so the
  meter's error that the margin is for still leaves it under (rule 6).
- **A mistyped margin isn't always named.** The ticket asks that one that isn't a number be named, but
  `.2`, `0,2`, `+0.2` and `abc` give only `syntax error at byte N`. The exit code is 2, as it should be.
- **Part of a line joins the next, on a pipe that's held open.** After `D-7,5000`, a writer that leaves
  `D-` makes a repeat of D-7 count as `D-D-7`, so the books gain 5,000 g that the tank doesn't have. In
  a feed, `6` and then `600,96,…` is taken as 6,600 m3/h. Both exit 0. The last ticket settled the first.
- **A delivery can go unanswered with no warning,** if it's added to a plain file during the run (exit 0),
  or is waiting behind a stalled log when a signal comes. Its sender sees success either way.
- **A restart stops a live skid.** A writer that keeps its pipe open has already sent its header, so the
  new run stops that skid for a wrong first line, and exits 1. A restart also forgets the dockets.

### What else was tried, with nothing wrong
- 22,500 readings in 300 random plants of three skids, against a separate model in exact fractions: every
  grant, refusal, warning and final level agreed, with narrow bands, wide margins and a short tank.
- About 130 odd settings, readings and deliveries: exponents, quotes, repeated keys, CRs, byte-order marks,
  control characters, lines of 4,096 and 4,097 bytes, and the largest flow, period, margin and tank.
- 2,000 skids on silent pipes, a million readings (3 s), and feeds flooded with blank lines or zeros.
- 150 runs that ended just after a burst of deliveries, and a full pipe behind a stalled log on a busy
  core: every delivery was answered. After 40 signals at random moments, the totals agreed with the log.
- Deliveries by a link, standard input, a terminal, a skid's own pipe and the program's own log. A feed
  cut short or renamed over while in use, and a full disk.
