# Notes

## Open questions about the spec
- **A number that's wider than its field.** "Compared exactly at their declared widths" is taken to
  mean that only the low bits count, so `01FD` equals `FD` at 8 bits. That could hide a register that
  an emulator forgot to wrap, so the report names the first such line of each field.
- **A loop in a log that lacks a field.** Nobody can tell from that log whether the loop changes the
  field. It's folded unless the other log shows the field changing in that loop.
- **Values in a shifted handler.** The two handlers interrupt different steps, so they save and
  restore different values. Those differences count as timing, and the report says how many there were.

## Rules that must always hold
1. A value that really differs is never passed over, and I'm shown the first one.
2. Timing alone is never called a divergence: not a longer wait, a shifted interrupt or a cycle count.
3. A loop is folded only when it changes nothing except declared timing fields.
4. Every line of both logs is either compared or counted under a stated reason.
5. A field that a log lacks is unknown. It never counts as a difference, and I'm told it wasn't compared.
6. Values are compared exactly at their declared widths, however each log writes them.
7. I'm never told that the logs agree when one stopped short or couldn't be read.
