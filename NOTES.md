# Notes

## Rules that must always hold
README.md's limits say where the program falls short of these.

1. A value that really differs is never passed over, and I'm shown the first one. In a handler, that's any
   difference which nothing inherited accounts for.
2. Timing alone is never called a divergence: not a longer wait, a shifted interrupt or a cycle count.
3. A loop is folded only when it changes nothing except declared timing fields and timed values. So one that
   the other log plainly shows counting is never folded, unless the count is timed.
4. Extra passes of a wait are folded in whichever log has them, however short the main loop is, and though
   they change timed values. Unless a log lacks a field, that's so whatever the first pass only keeps from
   before the loop.
5. Up to the first real difference, the work that both logs do between waits is compared, never folded.
6. Every line of both logs is either compared or counted under a stated reason.
7. A field that a log lacks is unknown. It never counts as a difference, and I'm told it wasn't compared.
8. Values are compared exactly at their declared widths, however each log writes them. A flag is read at its
   own bit, or its line is refused, wherever the map leaves no doubt of its place.
9. I'm told whenever one punctuation mark cuts a word or number from a labelled value, unless that's another
   label or column.
10. Every bit that I didn't omit is compared, and I'm always told which I did. A difference in those is never a
    divergence, and isn't counted as timed, inherited or unchecked.
11. Only a step that I marked can begin a difference that's passed over as timed, and I'm told of every field
    in which one was.
12. I'm never told that the logs agree if one stopped short or couldn't be read, or if a value that differs
    was passed over as a copy of an unknown one.
13. The report doesn't depend on the number of cores, or on how far ahead a log has been loaded.

## Other rules

### Reading
- A line that can't be read is an error if the finding depends on what follows it. If a divergence comes first,
  that's reported, and the line is mentioned if it was reached.
- A log with no steps is an error, and so is one whose first step has a carriage return inside it.
- A negative number is read in two's complement. `$`, `0x` and `0b` may begin a number, and `_` may part its
  digits, as `:` does.
- In `letters`, dots, dashes and underscores are clear bits, so only `?` marks an unknown value. A `:` spells no
  bit, and question marks beside a letter make the line unreadable.
- The blank that leaves a label with no value may be anywhere in its padding, as in `A: "B":`. The same label
  again is read as a value.
- A plus sign or a bracket that's the layout's separator still ends text after a label.
- The punctuation that cuts a value short is any one character but a blank, and may be the separator if that's in
  a column's quotes. What it cuts off may have a sign or a `$`. A label with no value, as in `A=#10`, gets no note.

### Waits
- A pass began with what the line before it shows. Its own first line is used if a log or a handler begins with
  it, or if lines show the state before and the line before it leads into the loop.
- If both logs have a pass of the same length, the emulator's is folded. But where only one log is entering a
  handler, it's the other's.
- If a log's wait is followed by a longer pass that leads nowhere, the logs are said to part after the wait.
- A loop in a log that lacks a field is folded unless the other log shows the field changing in it. A change
  doesn't count if the next pass keeps the new value, or if it's from the first pass of a loop that has been
  folded in the other log.
- While the other log shows such a field taking a new value in each of three passes running, or has only just
  done so, the loop isn't folded at all. After that it's judged as if it had never been a wait. A value is new
  if a step changes the field, and not to what it did a pass earlier. Omitted bits count in the same way, even
  if the loop's own log shows them unchanged.

### Logs that end
- If a log ends in a wait which the other left, the divergence is where the logs parted, and the report has a
  note if a whole pass was folded. If a shifted handler is still in such a wait after `--max-handler` steps, the
  comparison is incomplete, and the report says that it may be stuck.
- If one log ends and the other goes on round a loop to its own end, they only agree if that loop changes no
  value, or is waiting for an interrupt that the first has taken. Otherwise the first has stopped short. A step
  that isn't marked changes a value if it ends a timed one.

### Interrupts
- Interrupts with the same address are paired in order. Steps of a folded wait don't make one late, unless the
  log ends without it.
- While one log is entering a handler, the other's pass is compared as work if a shorter loop shows inside it.
  It's folded all the same if that loop is a pause, and both logs leave the outer loop by the same step after
  different numbers of passes. A loop that has been folded before, with no shorter one inside it, is taken for a
  wait again.
- A handler that reaches its own first step again has been interrupted again, unless a `stack` field has the
  value that it had on entry, and the line before doesn't show an interrupt's push.
- A handler that never returns, or that's inside 32 others, is compared like any other code. The logs have to
  enter it together.
- If a shifted handler reads memory that the steps between the two interrupts changed, that's a divergence.

### What handlers inherit
- Handlers that are entered together inherit only the timed values that differ, and what an outer one has
  inherited. The same goes for the values that were last shown, as sources of copies.
- Handlers that begin apart only in omitted bits inherit nothing by that, unless timing accounts for it. It does
  if a `value` field is timed in both logs, or if the interrupted code has those bits different, though from just
  before one interrupt up to the other they were the same, or a timed `value`.
- If lines show the state after, the last value that a log showed before a handler is a source of copies even if
  the handler's first step writes that field. If the other log has never shown the field, a copy is unchecked.
- A copy may have its source's omitted bits as its own log showed them, or in both logs as one of them did. Bits
  that are omitted from the copy's own field may be anything.
- The bytes of one copy may come from different inherited values. Text has no bytes to copy.
- Flags that differ never make a step unchecked, and the step that diverges isn't counted as unchecked.

### Timed values
- A marked step whose field is unknown begins nothing and ends nothing. If lines lack a timed field, a change is
  judged from the last value that was shown.
- A step that changes only omitted bits of a timed value ends their being timed, and not the other bits'.
- In judging a wait, what's timed in the pass is left out. The rest of it has to be as it was earlier, even if it
  was timed then.
- While one log is entering a handler, the other's pass isn't folded if it puts a timed value in place of one that
  wasn't, as a wait's first pass does. A `value` has to have been timed in both logs. Once both have gone round,
  only its last step counts.
- If the logs part at a value inside a timed wait, and folding only takes one of them out of the loop, the
  divergence is where they parted.
- A handler has put a timed value back if it's the one that it began with, bit by bit in numeric `flags`. Those
  may also be as they were before entering changed them, unless the step before wrote them.
- What a marked step writes inside a handler counts as timed, and not as inherited.
- The note on a timed field goes by the diverging step if the field differs as timed there, and otherwise by the
  one above. It's also given for a timed value that a handler inherited.

### The report
- The finding is printed at once. The rest of both logs is then read, only to count its lines.
- A handler that saves and restores a value isn't named as its writer. But if lines show the state before, its
  return is named for flags or a stack pointer that the step just before it changed too.
- If handlers come in a row, both the previous one's return and the interrupted code's step count as the step just
  before the last interrupt. Only the last return is named beside it.
- A cycle counter that moves by half its range or more is taken to have been reset, and that step isn't measured.
- The cycles for entering a handler can't be told from those of the step that shares their interval, so the two
  are reported together as "interrupt entry".
