# Notes

## Open questions
None.

## Rules that must always hold
### The tank
1. However deliveries and requests interleave, no grant takes the tank below its reserve, and the tank
   is never above its capacity.
2. The level is exactly the start, plus the accepted deliveries, less the whole grams that were granted.
3. A delivery goes in whole or not at all, and no docket is accepted twice in a run.

### A skid's grant
4. A skid that gets a grant lands inside its band, as computed from the granted amount.
5. A skid that can't reach its band gets nothing rather than part, and one that can is not refused.
6. A skid never asks for more than its maximum draw.
7. A skid whose gas already meets its band asks for zero, even if it's short of its margin.
8. A grant for lean gas is the fewest whole grams that reach the skid's floor plus its margin, which may
   be zero. If its ceiling, its maximum draw or the reserve is in the way, it's the most whole grams that
   they allow. That may be the last of the propane.

### The input
9. A reading or a delivery counts only once its line has ended.
10. Every line that's answered from a plain file is one that the file really had.
11. A delivery that's in the pipe before the feeds end is answered, unless the log says why not.

### The log
12. The log has every grant, delivery and refusal, with its reason, in the order that the tank saw them.
    Only a run's last entry can be lost or cut short. Propane flows only on a whole entry, so the log's
    level is the true one.
13. The totals and `end` agree with the entries above them, also after a signal.

## Other rules
### Settings
- Every setting but `capacity_grams`, `low_grams` and `margin` is required, and an unknown one is an
  error. Settings are read once, at the start.
- Every skid has exactly one feed, and a name made of lower-case letters, digits, - and _.
- A period is 1 to 86,400 seconds.
- A band includes both of its ends, which have up to 3 decimal places and lie below propane's value. A
  floor or a ceiling may be in quotes, though a margin may not.
- A margin may be wider than its band, up to the 9.2e15 that its type holds. It can't be null. One that
  isn't JSON at all, such as `.2`, is reported by its place in the file, not by name.
- `--tank` can't be over the capacity, though the reserve may be.
- `--deliveries` needs a path that can be opened and isn't a folder, and a plant with no skid named
  `deliveries`.

### Gas
- Heating values are gross, in MJ/m3 of ideal gas at 15 °C and 101.325 kPa, and flows are at the same
  conditions.
- Methane gives 37.704 MJ/m3, and propane 93.936 MJ/m3 at 1,865 g/m3. The other gases don't burn.
- A flow has up to 3 decimal places and is at most 1,000,000 m3/h.
- Percentages have up to 4 decimal places and must add up to between 99 and 101. Each counts as its
  share of that total, so what's missing is taken as the analyzer's error, and not as inert gas.

### Grants and refusals
- A grant is the propane for one period of gas. Readings are answered as they arrive, with no wait
  between periods.
- A valid reading is refused for the first of these reasons that applies: the gas is above its band, it's
  lean and isn't flowing, whole grams can only take it from below its band to above it, the amount is
  over the maximum draw, or the tank can't spare it.
- A request for zero is always granted, even by a tank that started below its reserve.
- Whoever asks first gets the last of the propane. No skid has priority, and a small request can be
  granted after a large one was refused. A refusal isn't tried again after a delivery.

### Deliveries
- A delivery's grams are digits alone, of any size. Dockets that differ only in case are the same, and a
  refused one may be sent again.
- A delivery is refused for the first of these reasons that applies: it's a bad delivery, its docket was
  accepted, or the tank has no room for it. Only the first makes the exit code 1.

### Lines of a feed or of the deliveries
- A bad line is refused, and the next is still read. Blank lines are skipped, except where a feed's header
  should be.
- A line has at most 4,096 bytes, with its ending. A longer one is refused as soon as it's that long, and
  reading goes on from the next newline.
- A last line with no newline is refused, even in a plain file, since it may be cut short.
- A feed that can't be read, is empty or has the wrong header stops only its own skid. If the deliveries
  can't be read any more, the log says `deliveries: stopped:` and why, and the skids go on.
- The deliveries are opened before the log starts, and a feed when its skid does.

### Pipes
- On a pipe that's held open, part of a line joins the next.
- The deliveries pipe outlives its writers, with line numbers running on.
- If a writer leaves the deliveries pipe in the middle of a line, that line is refused as unfinished, and
  the next writer starts a new one. But if another has the pipe open already, or opens it before the
  program looks, the two lines join: `D-` and then `D-7,5000` is accepted as `D-D-7`.
- When the last feed ends, the program takes all that's in the deliveries pipe, without waiting for more,
  and answers it before the totals. Later ones get no answer, and nor does part of a line whose writer
  is still there.
- A writer counts only from its first byte. One that has opened a pipe and sent nothing can't be told from
  no writer, so if the pipe is removed, it has at least 0.5 s to begin.
- If the deliveries pipe is removed or replaced under a writer that has begun, the log says so when that
  writer leaves or the feeds end. But if a new pipe is in its place when the writer leaves, that's read.

### Taking turns
- A pipe with a backlog, whether of readings or of deliveries, takes turns with the skids that are ready,
  and waits for no slow disk.
- Among skids with plain files, a turn is one answer, even a refusal of a bad reading. A blank line
  isn't one. The order within a round may vary.

### The log
- The log rounds heating values down to 3 places, or up for gas that's above its band.
- A skid's total counts grants of 0 g as grants, and bad readings as refusals.
- The tank's warning comes right after the start or the grant that calls for it, and at no other time.
- Nothing more is granted or delivered while an entry is waiting for the log's reader, or once an entry
  couldn't be written, even if the log could be written again. Entries that fit in a pipe's buffer
  don't wait.

### Signals
- Ctrl-C or SIGTERM stops all requests and deliveries. An entry that's being written is finished, with
  its warning, and then come `stopping: on a signal`, the totals and `end`. If the totals had begun,
  they're only finished. A partial line gets no answer, and a running skid no `stopped` entry.
- The program ends without the rest of the log if the log's reader is still stalled 8 s after the signal,
  or at a second Ctrl-C. Other signals end it at once.
