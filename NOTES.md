# Notes

## Open questions
- **How long does a grant last?** The spec gives a flow, which is a rate, and tank amounts in grams.
  Here each reading stands for one period of a length that the operator sets. A grant is the propane
  for that period's gas, and a skid's maximum draw is per reading.
- **Where in the band should a skid aim?** It asks for the fewest whole grams that reach the floor,
  which saves propane but leaves no margin. An operator who wants a margin raises the floor.
- **Which heating value does the pipeline mean?** Gross, in MJ/m3 of ideal gas at 15 °C and
  101.325 kPa, with flows at the same conditions. A meter or a contract on another basis needs
  other constants in src/gas.stet.
- **Who gets the last of the propane?** Whoever asks first. No skid has priority, and a small
  request can be granted after a large one was refused.

## Rules that must always hold
1. However the skids' requests interleave, no grant takes the tank below its reserve.
2. The tank falls by exactly the whole grams that were granted.
3. A skid that gets a grant lands inside its band, as computed from the granted amount.
4. A skid that can't reach its band gets nothing rather than part, and one that can is not refused.
5. A skid never asks for more than its maximum draw.
6. A skid whose gas already meets its band asks for zero.
7. The log has every grant and every refusal, with its reason, in the order that the tank saw them.
