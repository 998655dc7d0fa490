# Notes

## Open questions
- **How long does a grant last?** The spec gives a flow, which is a rate, and tank amounts in grams.
  Here each reading stands for one period of a length that the operator sets. A grant is the propane
  for that period's gas, and a skid's maximum draw is per reading.
- **Where in the band should a skid aim?** It asks for the fewest whole grams that reach the floor,
  which saves propane but leaves no margin. An operator who wants a margin raises the floor.
- **Which heating value does the pipeline mean?** Gross, in MJ/m3 of ideal gas at 15 °C and
  101.325 kPa, with flows at the same conditions. A meter or a contract on another basis needs
  other constants in src/gas.stet.
- **Who gets the last of the propane?** Whoever asks first. No skid has priority, and a small
  request can be granted after a large one was refused.
- **Does a grant stand if its entry is lost?** A grant is taken and then logged. If that write fails,
  or the program is killed while the write waits, the log lacks that one grant or has only its first
  part, and the log's last level is above the tank's by that much. If propane flows only once a whole
  entry has been read, the log's level is the true one. If not, rule 7 needs a second place to record it.
- **What is the rest of a gas that adds up to 99%?** It's taken as the analyzer's error, and every
  share is scaled up. If it's really a gas that isn't measured, such as water vapor, the skid lands
  below its floor: `600,96,2,1,0` gets 311 g in the example's north skid, and would need 431 g. Counting
  the rest as inert would be safer for the floor, but would use more propane.
- **Can an analyzer restart in the middle of a line?** On a pipe that's held open, the part that it
  wrote joins its next line, and nothing shows that: `6` and then `60,96,…` is dosed as 660 m3/h. So each
  line has to be sent in one write. To detect it, lines would need a checksum or a mark at their start.
- **Should a feed that's a plain file be followed as it grows?** It's read only as far as it went at the
  start. Later readings get no answer, and the exit code is still 0. Live readings need a named pipe.
- **May a feed's last line go without a newline?** Here it's refused, since a reading that was cut short
  can still add up to 99% and get too little propane. So a file that's saved without a final newline
  loses its last reading, and the log says why. Accepting it from files would spare those, but not
  protect a file that's still being written.

## Rules that must always hold
1. However the skids' requests interleave, no grant takes the tank below its reserve.
2. The tank falls by exactly the whole grams that were granted.
3. A skid that gets a grant lands inside its band, as computed from the granted amount.
4. A skid that can't reach its band gets nothing rather than part, and one that can is not refused.
5. A skid never asks for more than its maximum draw.
6. A skid whose gas already meets its band asks for zero.
7. The log has every grant and every refusal, with its reason, in the order that the tank saw them.
   Only a run's last entry can be lost, as the open question above says.
8. A reading counts only once its line has ended.

## Other rules
- Methane gives 37.704 MJ/m3, and propane 93.936 MJ/m3 at 1,865 g/m3. The other gases don't burn.
- A band includes both of its ends, which have up to 3 decimal places and lie below propane's value.
- A flow has up to 3 decimal places and is at most 1,000,000 m3/h. A period is 1 to 86,400 seconds.
- Percentages have up to 4 decimal places and must add up to between 99 and 101. Each counts as its
  share of that total.
- Gas above its ceiling is refused, as is lean gas that isn't flowing, or that whole grams can only
  take from below its band to above it.
- A refusal gives the first reason that applies: the gas is above its band, it isn't flowing, whole
  grams overshoot, the amount is over the maximum draw, or the tank can't spare it.
- A request for zero is always granted, even by a tank that started below its reserve.
- A bad reading is refused and its skid goes on. A feed that can't be read, is empty or has the wrong
  header stops only its own skid. Blank lines after the header are skipped.
- A line has at most 4,096 bytes, with its ending. A longer one is refused as soon as it's that long,
  and its skid goes on from the next newline.
- Readings are answered as they arrive, with no wait between periods. Skids with a backlog take turns.
- Every skid has exactly one feed, and a name made of lower-case letters, digits, - and _.
- Every setting is required, and an unknown one is an error. Settings are read once, at the start.
- Nothing more is granted while an entry is waiting for the log's reader, or once an entry couldn't be
  written, even if the log could be written again. Entries that fit in a pipe's buffer don't wait.
- A signal such as Ctrl-C ends the program at once, with no `end` entry.
- The log rounds heating values down to 3 places, or up for gas that's above its band.
