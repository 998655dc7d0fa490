# Reviews

## 2027-01-07, at acbd3a9
Two bugs, both in reading input. None was found in the dosing, the margins or the tank's books.

Both examples use this plant.json:

    {"reserve_grams": 500, "period_seconds": 60, "capacity_grams": 10000000, "skids": [
      {"name": "north", "band": {"floor": 37.5, "ceiling": 39}, "max_draw_grams": 900}]}

### Bug 1: if the deliveries pipe is removed while it's idle, deliveries are lost without a word
    mkfifo north.csv dockets
    tmp/main plant.json north.csv --tank 400 --deliveries dockets --no-times &
    exec 3> north.csv; echo flow,methane,carbon_dioxide,nitrogen,oxygen >&3
    sleep 1; rm dockets; echo D-7,5000 > dockets; sleep 3
    echo 600,96,2,1.5,0.5 >&3; exec 3>&-; wait $!

**Right:** `deliveries: stopped:` and why, and exit 1. NOTES.md promises that "if the deliveries can't be
read any more, as when their pipe is removed".

**Seen:** no entry about deliveries at all, and exit 0. The `echo` succeeds, D-7 is never answered, and
north is refused with `needs 431 g, but the tank has 0 g above its reserve`. If the pipe is made again
(`rm dockets; mkfifo dockets`), or another is renamed over it, the `echo` hangs instead, and the log and
exit code still show nothing. A pipe is idle like this between any two `echo`s. test/deliveries.sh only
removes one that a writer has open.

### Bug 2: a feed that's overwritten during a run gets a grant for a reading that nobody wrote
    feed() { echo flow,methane,carbon_dioxide,nitrogen,oxygen; yes $1 | head -n 2000; }
    feed 600,96,2,1.5,0.5 > north.csv
    tmp/main plant.json north.csv --tank 9000000 --no-times | (sleep 2; cat > log) &
    sleep 1; feed 700,97,1,1.5,0.5 > north.csv; wait

**Right:** 431 g for an old line or 358 g for a new one, or else the skid stops and says why, as it does
when its file gets shorter. Those are the amounts that land in the band (rule 3).

**Seen:** `north line 1204: granted 307 g: 36.572 to 37.501 MJ/m3`, no warning, and exit 0. That's the
dose for the old line's flow with the new line's gas. It takes the old reading to 37.130 and the new one
to 37.370, both under the floor. This is the lesser bug: it took a feed of over 20 KB, overwritten in
place while the log's reader was slow. Renaming a new file over the feed is safe.

### For the owner to decide
These are as NOTES.md or README.md describes, but each was tried and could hurt.
- **One skid's margin can cost another its floor.** Two skids each need 431 g, and the tank can spare
  900 g. With no margins both are granted. Give the first a margin of 0.2, and it takes 499 g and the
  second is refused. This bears on the open question in NOTES.md.
- **Gas that's only just in band gets no margin.** At 37.500, with a margin of 0.2, it gets 0 g, so the
  meter's error that the margin is for still leaves it under (rule 6).
- **A mistyped margin isn't always named.** The ticket asks that one that isn't a number be named, but
  `.2`, `0,2`, `+0.2` and `abc` give only `syntax error at byte N`. The exit code is 2, as it should be.
- **Part of a line joins the next, on a pipe that's held open.** After `D-7,5000`, a writer that leaves
  `D-` makes a repeat of D-7 count as `D-D-7`, so the books gain 5,000 g that the tank doesn't have. In
  a feed, `6` and then `600,96,…` is taken as 6,600 m3/h. Both exit 0. The last ticket settled the first.
- **A delivery can go unanswered with no warning,** if it's added to a plain file during the run (exit 0),
  or is waiting behind a stalled log when a signal comes. Its sender sees success either way.
- **A restart stops a live skid.** A writer that keeps its pipe open has already sent its header, so the
  new run stops that skid for a wrong first line, and exits 1. A restart also forgets the dockets.

### What else was tried, with nothing wrong
- 22,500 readings in 300 random plants of three skids, against a separate model in exact fractions: every
  grant, refusal, warning and final level agreed, with narrow bands, wide margins and a short tank.
- About 130 odd settings, readings and deliveries: exponents, quotes, repeated keys, CRs, byte-order marks,
  control characters, lines of 4,096 and 4,097 bytes, and the largest flow, period, margin and tank.
- 2,000 skids on silent pipes, a million readings (3 s), and feeds flooded with blank lines or zeros.
- 150 runs that ended just after a burst of deliveries, and a full pipe behind a stalled log on a busy
  core: every delivery was answered. After 40 signals at random moments, the totals agreed with the log.
- Deliveries by a link, standard input, a terminal, a skid's own pipe and the program's own log. A feed
  cut short or renamed over while in use, and a full disk.

## 2027-01-07, at 6d25dfb
A second look at the same code, where the review above didn't go. Its two bugs are still open. There are
two more, and both depend on the machine's timing. Neither breaks the reserve, a band or the totals.

### Bug 3: on a busy machine, deliveries that were sent before the last feed ended are dropped without a word
With the plant.json above, on Linux:

    mkfifo north.csv dockets
    taskset -c 0 timeout 100 sh -c 'while :; do :; done' & load=$!
    for _ in $(seq 20); do
      taskset -c 0 nice -n 19 tmp/main plant.json north.csv --tank 400 --deliveries dockets > log & run=$!
      exec 3> north.csv; echo flow,methane,carbon_dioxide,nitrogen,oxygen >&3
      seq -f %g,10 15000 > dockets; exec 3>&-
      wait $run; echo "exit $?, accepted $(grep -c accepted log)"
    done; kill $load

**Right:** 15,000 accepted every time. All were written whole before the feed ended, and NOTES.md says that
"deliveries that are still in the pipe when the last feed ends are answered before the totals". Its 0.1 s
and its 32,768 lines are given as enough to find them, so that only later ones go unanswered.

**Seen:** in about one run in ten, thousands had no answer, as in `exit 0, accepted 6060`. The sender
succeeded, and the log has no warning. That run's books are 89,400 g short of what was delivered. It took a
burst of 8,000 or more, and the lowest priority on a busy core. None was lost at normal priority, even with
16 busy processes on the core.

### Bug 4: skids with a backlog don't take turns if a feed has to be read from the disk
Give that plant a second skid, `south`, with the same settings. `dd` drops a file from the system's cache, as
a restart of the machine would, so the folder has to be on a real disk.

    { echo flow,methane,carbon_dioxide,nitrogen,oxygen; yes 600,96,2,1.5,0.5 | head -n 20; } > north.csv
    cp north.csv south.csv; sync north.csv; dd if=north.csv iflag=nocache count=0
    tmp/main plant.json north.csv south.csv --tank 9120 --no-times | grep total

**Right:** about 10 grants each, as the tank can spare 20. Both files are complete before the run, and NOTES.md
and README.md say that skids with a backlog take turns. Without the `dd`, 100 runs of 100 gave 10 each.

**Seen:** `total north: 0 g, grants 0, refusals 20` and `total south: 8620 g, grants 20, refusals 0`, in 96
runs of 100, with exit 0. With neither file cached, one skid or the other got everything in 45 of 100. This
is the lesser bug: SPEC.md allows any order, and it matters only when the tank runs short. If "whoever asks
first" is meant to cover a slow disk, then it's the promise of turns that's wrong.

### Two more ways to meet bugs 1 and 2
- **A feed's pipe that's replaced before its first writer comes** leaves its skid waiting, with nothing in
  the log, until a signal. The new file's readings are never answered.
- **A plain file of deliveries that's overwritten during a run** is spliced as a feed is. With
  `seq -f A-%05g,1000 3000` overwritten by `seq -f B-%05g,2500 3000` behind a slow log, it logged
  `accepted A-01576: 2500 g`, which neither file has.

### For the owner to decide
Each was tried and could hurt, but no document rules it out.
- **A second run on the same pipes takes the first one's input.** It took 5 of 10 deliveries and 1 of 10
  readings. The first run's log shows no gap, and it exits 0.
- **A `low_grams` below the reserve can't warn of a grant.** With 400 and a reserve of 500, the tank runs
  down until skids are refused, with no warning. A reserve above the capacity is accepted too.
- **A repeated option silently takes its last value.** `--deliveries a --deliveries b` never reads `a`.
- **A reading can overtake an earlier delivery.** Just after a writer that sent nothing (`: > dockets`), a
  reading was refused for want of a delivery that had been sent 20 ms before it, in 30 runs of 30.
- **Ctrl-C loses the totals of `tmp/main … | tee log`,** since it ends `tee` too.
- **A log that's appended to can hide a new run's start.** If the last run's entry was cut short, `start:`
  joins it on one line, which then begins as a grant and ends in a newline, like a whole entry.

### What else was tried, with nothing wrong
- Ten minutes of silent pipes, and of a stalled log. 60,000 separate writers to the deliveries pipe: all
  were answered, with no growth in memory or open files. 400 writers that left in the middle of a line.
- The log on a Unix socket, a TCP socket, a terminal and a non-blocking pipe: read to the end, closed, and
  stalled at a signal. With standard error stalled too, or after Ctrl-S, it still ended in 8.3 s.
- A second Ctrl-C, a suspended run, ignored signals as under `nohup`, and a closed standard output.
- 15,000 skids, also with a signal, and more feeds than may be open at once, which stops the extra skids
  and says why. No skids at all, and skids named `total`, `end` or `warning`.
- Feeds with only CRs or a repeated header, paths that aren't UTF-8 or have a newline, a plant from a pipe,
  a file of deliveries cut short in use, and about 60 more odd numbers, dockets and options.
