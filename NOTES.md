# Notes

## Open questions about the spec
- **A number that's wider than its field.** "Compared exactly at their declared widths" is taken to
  mean that only the low bits count, so `01FD` equals `FD` at 8 bits. That could hide a register that
  an emulator forgot to wrap, so the report names the first such line of each field.
- **A loop in a log that lacks a field.** Nobody can tell from that log whether the loop changes the
  field. It's folded unless the other log shows the field changing in that loop.
- **Values in a shifted handler.** The two handlers interrupt different steps, so they save and
  restore different values. Those differences count as timing, and the report says how many there were.
- **A wait that only one log has.** If the first pass of a loop changes a register, and the other log
  never makes that pass, the spec's rule forbids folding it. So that's reported as a divergence.
- **A log that ends in a wait which the other left.** It may be stuck, or merely cut short. It's
  reported as a divergence where the logs parted, with a note if a whole pass was folded.

## Rules that must always hold
1. A value that really differs is never passed over, and I'm shown the first one.
2. Timing alone is never called a divergence: not a longer wait, a shifted interrupt or a cycle count.
3. A loop is folded only when it changes nothing except declared timing fields.
4. Every line of both logs is either compared or counted under a stated reason.
5. A field that a log lacks is unknown. It never counts as a difference, and I'm told it wasn't compared.
6. Values are compared exactly at their declared widths, however each log writes them.
7. I'm never told that the logs agree when one stopped short or couldn't be read.
8. Extra passes of a wait are folded in whichever log has them, however short the main loop is.
9. Up to the first real difference, the work that both logs do between waits is compared, never folded.

## Other rules
- A line that can't be read is an error if the finding depends on what follows it. If a divergence
  comes first, that's reported, and the line is mentioned if it was reached.
- A log with no steps is an error.
- A negative number is read in two's complement. `$`, `0x` and `0b` may begin a number, and `:` and
  `_` may part its digits. A column can't contain its separator, even in quotes.
- In `letters`, dashes are clear bits, so only `?` marks an unknown value.
- A cycle counter that moves by half its range or more is taken to have been reset, and that step
  isn't measured.
- The cycles for entering a handler can't be told from those of the step that shares their interval,
  so the two are reported together as "interrupt entry".
- If both logs have a pass of the same length, the emulator's is folded. But where only one log is
  entering a handler, it's the other's.
- If a log's wait is followed by a longer pass that leads nowhere, the logs are said to part after the
  wait. Passes after that point still count as folded.
- While one log is entering a handler, the other's pass is compared as work if a shorter loop shows
  inside it. It's folded all the same if that loop is a pause, and both logs leave the outer loop by the
  same step after different numbers of passes, or if the interrupt would otherwise be too late.
- Interrupts with the same address are paired in order. Steps of a folded wait don't make one late,
  unless the log ends without it.
- A handler that reaches its own first step again has been interrupted again, unless a `stack` field
  has the value that it had on entry.
- A handler that never returns is compared like any other code, if both logs enter it together.
- Outside handlers, a shift excuses nothing. If a shifted handler leaves a register changed, or reads
  memory that the steps in between changed, that's a divergence.
- A handler that saves and restores a value isn't named as its writer.
- The finding is printed at once. The rest of both logs is then read, only to count its lines.
